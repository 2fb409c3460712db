// Reads back what's printed with --from, and works out from the cards what the list of changes has
// to be. It calls none of the program's code.
import unicode
import ./cards { Printout }
import ./line { Line }
import ./old_plan { OldPlan }

pub data Revision {
  printout: Printout,
  changes: Int,
  on_speed: List<Text>,  // the summary's rows from the one about faster plans, but for who is free
}

// `file` is the line's, which gives the order of the list.
pub fn audit(line: Line, file: Str, usual: OldPlan, printed: Str) -> Revision {
  var paragraphs: List<Text> = printed.split_text("\n\n").map(paragraph => paragraph)
  listed = paragraphs.remove(2)
  summary: List<Text> = paragraphs[1].lines().map(row => row)
  on_speed = summary[2..].filter(row => not row.starts_with("Free for other work: "))

  // The rest has to be as it is without --from.
  paragraphs[1] = paragraphs[1].replace(on_speed.join("\n"), "No faster plan exists.")
  printout = cards.audit(line, paragraphs.join("\n\n"))

  ids = unicode.nfc(file).lines().map(row => row.cut('|').0.trim())
  rows = [worker_rows(line, usual, printout), task_rows(line, usual, printout)].flat_map(part => {
    part
      .sorted_by(row => ids.find(row.0) else panic("{row.0} is in the file"))
      .map(row => "\n  {row.0}: {row.1}")
  })

  expect listed == "Changes: {rows.size}{rows.join("")}"
  for card in printout.cards { expect_old_order(line, usual, card) }
  Revision { printout, changes: rows.size, on_speed }
}

fn worker_rows(line: Line, usual: OldPlan, printout: Printout) -> List<(Text, Text)> {
  var rows = List<(Text, Text)>()
  for at, worker in line.workers {
    before = in_words(usual.benches[at].map(bench => Int(bench)))
    after = in_words(
      printout.cards.filter(card => card.crew.has(at)).flat_map(card => card.own_benches())
    )
    if worker.is_present and before != after { rows.push((worker.name, "{before} -> {after}")) }
  }

  rows
}

fn in_words(benches: [Int]) -> Text {
  numbers = benches.sorted().map(bench => "{bench}").join(", ")
  ["free", "bench {numbers}", "benches {numbers}"][min(benches.size, 2)]
}

fn task_rows(line: Line, usual: OldPlan, printout: Printout) -> List<(Text, Text)> {
  var rows = List<(Text, Text)>()
  for card in printout.cards {
    for row, task in card.tasks {
      before = usual.places[task].map(place => "bench {place.bench}") else "new"
      after = "bench {card.benches[row]}"
      if before != after { rows.push((line.tasks[task].id, "{before} -> {after}")) }
    }
  }

  rows
}

// Tasks that stay at a bench are in their old order, unless that has one before a task it needs.
fn expect_old_order(line: Line, usual: OldPlan, card: cards.Card) {
  for bench in card.own_benches() {
    var stayed = List<(Size, Size)>()
    for row, task in card.tasks {
      if card.benches[row] == bench and usual.places[task] is some(place) and place.bench == bench {
        stayed.push((place.turn, task))
      }
    }

    expect stayed.is_sorted()
      or stayed.any(a => stayed.any(b => a.0 < b.0 and needs(line, a.1, b.1)))
  }
}

fn needs(line: Line, task: Size, other: Size) -> Bool {
  line.tasks[task].after.any(
    earlier => earlier == other or (earlier > other and needs(line, earlier, other))
  )
}
