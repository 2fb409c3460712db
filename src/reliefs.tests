// Works out what --relief has to print from what's printed without it, as the line leader would by
// hand. It calls none of the program's code.
import ./line { Line, Worker }

const rule = "-".repeat(72) + "\n"
const free_label = "Free for other work: "

pub fn added_to(line: Line, printed: Str) -> Text {
  var parts: List<Text> = printed.split_text(rule).map(part => part)
  free_row: Text =
    parts[0].lines().first_where(row => row.starts_with(free_label)) else return printed

  var waiting = slowest_first(parts[0]), posted = List<Text>(), free = List<Text>()
  for name in free_row.trim_prefix(free_label).split_text(", ") {
    worker = line.workers.first_where(worker => worker.name == name) else panic("who is {name}?")
    if waiting.find_where(number => can_do(line, worker, parts[number])) is some(at) {
      number = waiting.remove(at)
      posted.push("{name} at station {number}")
      parts[number] = parts[number].trim_end()
        + "\nRelief: {name}\n"
        + if number < parts.size - 1 { "\n" } else { "" }
    } else {
      free.push(name)
    }
  }

  var rows = List<Text>()
  if not posted.is_empty() { rows.push("Relief: {posted.join(", ")}") }
  if not free.is_empty() { rows.push(free_label + free.join(", ")) }
  parts[0] = parts[0].replace(free_row, rows.join("\n"))
  parts.join(rule)
}

// Returns the stations' numbers, by the table's last column.
fn slowest_first(front_page: Str) -> List<Int> {
  overview = front_page.cut_text("\n\nStation ").1 else panic("there is a table")
  var ranks = List<(Int, Int)>()
  for row in overview.lines() {
    words = row.words().list()
    number = words.first()?.to_int() else continue
    pace = words[words.size - 1].replace(".", "").to_int() else panic("a row ends with its pace")
    ranks.push((-pace, number))
  }

  ranks.sorted().map(rank => rank.1)
}

fn can_do(line: Line, worker: Worker, card: Str) -> Bool {
  card.lines().all(row => {
    [bench, id, ..] = row.words().list() else return true
    if bench.to_int() is none { return true }
    task = line.tasks.first_where(task => task.id == id) else panic("no such task")
    task.skills.all(skill => worker.skills.has(skill))
  })
}
