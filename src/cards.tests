// Reads the printed cards as the floor would, and holds them to the rules in NOTES.md. It takes
// only the names, benches and ids from them, and works out what every other word has to be. It
// calls none of the program's code.
import ./floor { Bench }
import ./line { Line }
import ./model

pub data Card {
  crew: List<Size>,    // positions in the line's workers
  tasks: List<Size>,   // positions in the line's tasks
  benches: List<Int>,  // of each of those tasks
}

pub data Printout { cards: List<Card>, pace: Int, pace_bound: Int }

pub fn audit(line: Line, printed: Str) -> Printout {
  parts = printed.split_text("-".repeat(72) + "\n").map(part => plain_rows(part))
  cards = parts[1..].map(rows => read_card(line, rows))
  task_benches = expect_tasks_in_order(line, cards)
  expect_able_crews(line, cards)
  expect_benches_apart(line, cards)

  jobs = cards.map(card => model.job_of(line, task_benches, card.own_benches()))
  paces = List.filled_by(cards.size, at => {
    max(jobs[at].time.ceil_div(cards[at].crew.size), jobs[at].machine_pace)
  })

  pace = paces.max() else panic("there is no card")
  printout = Printout { cards, pace, pace_bound: read_bound(parts[0]) else pace }
  expect printout.pace_bound <= pace
  expect parts[0].map(row => with_names_sorted(row))
    == heading(line) + summary(line, printout, paces) + overview(line, cards, jobs, paces)

  for at, card in cards {
    expect card.tasks.any(task => line.tasks[task].time > (card.crew.size - 1) * pace)
    expect parts[at + 1] == card.rows(line, at + 1, jobs[at], paces[at])
  }

  printout
}

// Leaves out blank rows, and the spaces that line up the columns.
fn plain_rows(text: Str) -> List<Text> {
  text.lines().filter(row => not row.is_blank()).map(row => row.words().list().join(" "))
}

fn read_card(line: Line, rows: [Text]) -> Card {
  names = rows[0].cut_text(": ").1 else panic("a card begins with its crew")
  crew: List<Size> = names.split_text(", ").map(name => {
    line.workers.find_where(worker => worker.name == name) else panic("{name} isn't a worker")
  })

  var card = Card { crew, tasks: [], benches: [] }
  for row in rows {
    words = row.words().list()
    bench = words[0].to_int() else continue
    card.benches.push(bench)
    card.tasks.push(line.tasks.find_where(task => task.id == words[1]) else panic("no such task"))
  }

  card
}

fn read_bound(rows: [Text]) -> Int? {
  row = try rows.first_where(row => row.contains("None can be faster than "))
  (try row.trim_suffix(" s.").words().last()).replace(".", "").to_int()
}

pub fn Card.own_benches(self) -> List<Int> { Set.of(@benches).keys().sorted() }

pub fn Card.is_on_both_arms(self, line: Line) -> Bool {
  0 < @benches.count(bench => model.is_coming_back(line, bench)) < @benches.size
}

// The product goes from bench to bench, and at each, down the rows of the card. Returns each task's
// bench.
fn expect_tasks_in_order(line: Line, cards: [Card]) -> List<Int> {
  var route = List<(Int, Size)>()
  for card in cards {
    expect card.benches.is_sorted()
    for row, task in card.tasks { route.push((card.benches[row], task)) }
  }

  var done_at = Map<Size, Int>()
  for (bench, at) in route.sorted_by(stop => stop.0) {
    task = line.tasks[at]
    expect not done_at.has(at)
    expect task.after.all(earlier => done_at.has(earlier))
    expect 1 <= bench <= line.floor.bench_count
    if task.equipment is some(kind) { expect line.equipment[kind].benches.has(Bench(bench)) }
    done_at[at] = bench
  }

  List.filled_by(line.tasks.size, task => done_at.get(task) else panic("a task is on no card"))
}

fn expect_able_crews(line: Line, cards: [Card]) {
  var busy = Set<Size>()
  for card in cards {
    expect 1 <= card.crew.size <= line.max_crew
    needed = card.tasks.flat_map(task => line.tasks[task].skills)
    for at in card.crew {
      expect not busy.has(at) and line.workers[at].is_present
      expect needed.all(skill => line.workers[at].skills.has(skill))
      busy.add(at)
    }
  }
}

fn expect_benches_apart(line: Line, cards: [Card]) {
  var owners = Map<Int, Int>()
  for at, card in cards {
    for bench in card.own_benches() {
      expect not owners.has(bench)
      owners[bench] = at
    }
  }

  used = owners.keys().sorted()
  expect not model.paths_meet(line, used, used.filter_map(bench => owners.get(bench)))

  // The cards come in the order that the product first reaches them.
  expect cards.map(card => card.benches[0]).is_sorted()
}

fn seconds(time: Int) -> Text { "{time / 100}.{(time % 100).zero_pad(2)}" }

// These lists are in the file's order, which was shuffled.
fn with_names_sorted(row: Str) -> Text {
  for label in ["Absent: ", "Free for other work: "] {
    if row.strip_prefix(label) is some(names) {
      return label + names.split_text(", ").list().sorted().join(", ")
    }
  }

  row
}

fn heading(line: Line) -> List<Text> {
  absent = line.workers.filter(worker => not worker.is_present).map(worker => worker.name).sorted()
  shape = if line.floor.shape is :u { "U-shaped" } else { "Straight" }
  noun = if line.workers.size == 1 { "worker" } else { "workers" }
  var rows = List<Text>()
  if not line.product.is_empty() { rows.push(line.product) }
  rows.push("{shape} line, {line.workers.size - absent.size} of {line.workers.size} {noun} present")
  if not absent.is_empty() { rows.push("Absent: {absent.join(", ")}") }
  rows
}

fn summary(line: Line, printout: Printout, paces: [Int]) -> List<Text> {
  Printout { cards, pace, pace_bound } = printout
  var slowest = List<Text>(), spare = List<Text>()
  for at, own_pace in paces {
    if own_pace == pace { slowest.push("{at + 1}") }
  }

  for at, worker in line.workers {
    if worker.is_present and cards.all(card => not card.crew.has(at)) { spare.push(worker.name) }
  }

  tenths = 3_600_000 / pace
  noun = if slowest.size == 1 { "station" } else { "stations" }
  var rows: List<Text> = [
    "Output: {tenths / 10}.{tenths % 10} units an hour",
    "Pace: a unit every {seconds(pace)} s, set by {noun} {slowest.join(", ")}",
  ]

  rows.push(
    if pace_bound == pace {
      "No faster plan exists."
    } else {
      "This is the fastest plan found. None can be faster than {seconds(pace_bound)} s."
    }
  )

  if not spare.is_empty() {
    rows.push("Free for other work: {spare.sorted().join(", ")}")
  }

  rows
}

fn overview(line: Line, cards: [Card], jobs: [model.Job], paces: [Int]) -> List<Text> {
  var rows: List<Text> = ["Station Workers Benches Work Walking Pace"]
  for at, card in cards {
    benches = card.own_benches().map(bench => "{bench}").join(", ")
    times = [card.work(line), jobs[at].time - card.work(line), paces[at]].map(time => seconds(time))
    rows.push("{at + 1} {card.names(line)} {benches} {times.join(" ")}")
  }

  rows
}

fn Card.names(self, line: Line) -> Text { @crew.map(at => line.workers[at].name).join(", ") }

fn Card.work(self, line: Line) -> Int { @tasks.sum(at => line.tasks[at].time) }

fn Card.rows(self, line: Line, number: Int, job: model.Job, pace: Int) -> List<Text> {
  var rows: List<Text> = ["STATION {number}: {@names(line)}"]
  if @crew.size > 1 {
    rows.push("Take units in turn. Each of you does every task on your own unit.")
  }

  if @is_on_both_arms(line) {
    rows.push("Serve both arms: one unit on the way out, then another on the way back.")
  }

  rows.push("Bench Task Seconds What to do")
  for row, at in @tasks {
    task = line.tasks[at]
    var text = "{@benches[row]} {task.id} {seconds(task.time)}"
    if not task.name.is_empty() { text.add(" {task.name}") }
    if task.equipment is some(kind) { text.add(" [{line.equipment[kind].name}]") }
    rows.push(text)
  }

  work = @work(line)
  in_turn = if @crew.size > 1 { " each, so a unit every {seconds(pace)} s" } else { "" }
  rows.push(
    "Work {seconds(work)} s + walking {seconds(job.time - work)} s = {seconds(job.time)} s{in_turn}"
  )

  rows
}
