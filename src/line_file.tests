import unicode
import ./drawn

const sample = """
  [line]
  product | Đèn pin
  shape   | U
  benches | 6
  walk    | 1,5
  cross   | 2
  crew    | 3
  [equipment]
  Tester | 5, 2, 5
  [tasks]
  pack   | Đóng gói | 4    | test      |              |
  solder | Hàn dây  | 12.5 |           | Solder       |
  test   |          | 8    | SOLDER    | test, solder | tester
  [workers]
  Lan  | solder, Test
  Hùng |
  """

test "reads every part of a line, with prerequisites first" {
  expect read_line(sample) == Line {
    product: "Đèn pin",
    floor: Floor { shape: :u, bench_count: 6, walk: 150, cross: 200 },
    max_crew: 3,
    equipment: [Equipment { name: "Tester", benches: [2, 5, 5] }],
    tasks: [
      Task { id: "solder", name: "Hàn dây", time: 1250, skills: ["Solder"], line_number: 12 },
      Task {
        id: "test",
        time: 800,
        after: [0],
        skills: ["test", "Solder"],
        equipment: 0,
        line_number: 13,
      },
      Task { id: "pack", name: "Đóng gói", time: 400, after: [1], line_number: 11 },
    ],
    workers: [Worker { name: "Lan", skills: ["Solder", "test"] }, Worker { name: "Hùng" }],
  }
}

test "a straight line needs only its shape, benches and walk" {
  found = read_line(
    "[line]\nshape|straight\nbenches|2\nwalk|0\n[tasks]\nb||1|||\na||1|||\n[workers]\nAn|"
  )
  expect found.max_crew == 2 and found.product == "" and found.floor.shape is :straight
  expect found.tasks.map(task => task.id) == ["b", "a"]
}

// Lists all that a line says, in an order that doesn't depend on the file's.
fn facts(line: Line) -> List<Text> {
  var found: List<Text> = ["{line.product}: {line.floor}, crew {line.max_crew}"]
  for machine in line.equipment { found.push("{machine.name} at {machine.benches.sorted()}") }
  for worker in line.workers {
    found.push("{worker.name} can {in_lower_case(worker.skills)}")
  }

  for task in line.tasks {
    after = task.after.map(earlier => line.tasks[earlier].id).sorted()
    machine = task.equipment.map(kind => line.equipment[kind].name) else "none"
    found.push(
      "{task.id} ({task.name}) {task.time} after {after}, {in_lower_case(task.skills)}, {machine}"
    )
  }

  found.sorted()
}

fn in_lower_case(skills: [Text]) -> List<Text> {
  skills.map(skill => unicode.lower(skill)).sorted()
}

fn expect_to_read_back(written: Line, seed: Int) {
  found = read_line(drawn.file_of(written, seed))
  expect facts(found) == facts(written)

  // The rest of the program compares skills with `==`, so each has to have one spelling.
  skills =
    found.tasks.flat_map(task => task.skills) + found.workers.flat_map(worker => worker.skills)
  expect Set.of(skills).size == Set.of(in_lower_case(skills)).size
}

test "a drawn line reads back the same, however it's typed" (seed: u32) {
  expect_to_read_back(drawn.random_line(seed, scale: each(1, 6)), seed)
}

// The title is left out, since it's only printed.
fn expect_same_or_refused(written: Line, text: Str) {
  found = read_line(text) catch _ { return }
  expect facts(Line { ..found, product: written.product }) == facts(written)
}

test "a note at the end of any row never changes the line" (seed: u32) {
  written = drawn.random_line(seed)
  rows: List<Text> = drawn.file_of(written, seed).lines().map(row => row)
  for at in 0..rows.size {
    for note in ["  # new", "# not hàn, test", " #t0, 1", ", # dán keo", " #"] {
      var noted = copy rows
      noted[at].add(note)
      expect_same_or_refused(written, noted.join("\n"))
    }
  }
}

// Beside LF and CR LF, these are all the characters that end a line in Unicode.
const other_line_ends: List<Text> = ["\r", "\u{b}", "\u{c}", "\u{85}", "\u{2028}", "\u{2029}"]

test "no row is lost or changed by how the one above it ends" (seed: u32) {
  written = drawn.random_line(seed)
  rows: List<Text> = drawn.file_of(written, seed).lines().map(row => row)
  for at in 1..rows.size {
    for ending in other_line_ends {
      expect_same_or_refused(written, rows[..at].join("\n") + ending + rows[at..].join("\n"))
    }
  }
}

test "a long list of prerequisites, skills or benches is read to its end" {
  skills = List.filled_by(300, at => "skill {at}")
  parts = List.filled_by(300, at => Task { id: "part {at}", time: 1 + 37 * at })
  after = List.filled_by(300, at => Size(at))
  written = Line {
    floor: Floor { shape: :u, bench_count: 300, walk: 80, cross: 120 },
    max_crew: 12,
    equipment: [Equipment { name: "jig", benches: List.filled_by(300, at => Bench(at + 1)) }],
    tasks: parts + [Task { id: "join", time: 100, after, skills, equipment: 0 }],
    workers: [Worker { name: "An", skills }],
  }

  expect_to_read_back(written, 1)
}

// Returns what's reported when one piece of the sample is changed.
fn mistake_with(old_text: Str, new_text: Str) -> Text {
  _ = read_line(sample.replace(old_text, new_text)) catch mistake {
    return "{mistake.line_number else 0}: {mistake.message}"
  }

  "no mistake"
}

test "mistakes in the settings" {
  expect mistake_with("| U", "| L") == "3: the shape has to be straight or u"
  expect mistake_with("| 6", each("| 0", "| 100001", "| six"))
    == "4: benches has to be a number from 1 to 100000"
  expect mistake_with("walk ", "# walk") == "0: [line] has no row for walk"
  expect mistake_with("cross ", "# cross") == "0: [line] has no row for cross"
  expect mistake_with("crew ", "team") == "7: expected product, shape, benches, walk, cross or crew"
  expect mistake_with("crew ", "Walk") == "7: \"Walk\" is already on line 5"
  expect mistake_with("| 3", "| 0") == "7: crew has to be a number of people, 1 or more"
}

test "mistakes in the equipment" {
  expect mistake_with("5, 2, 5", "7") == "9: expected a bench from 1 to 6, but found \"7\""
  expect mistake_with("5, 2, 5", "") == "9: \"Tester\" needs a bench to stand at"
  expect mistake_with("| tester", "| oven") == "13: there's no \"oven\" under [equipment]"
}

test "mistakes in the tasks" {
  expect mistake_with("12.5", "0") == "12: a task can't take 0 seconds"
  expect mistake_with("12.5", "soon").starts_with("12: expected seconds such as 12.5")
  expect mistake_with("SOLDER", "glue") == "13: there's no task \"glue\""
  expect mistake_with("pack ", "Test") == "13: \"test\" is already on line 11"
  expect mistake_with("pack ", "") == "11: the first cell is empty"
  expect mistake_with("SOLDER", "pack")
    == "11: these tasks wait for each other: pack after test after pack"
  expect mistake_with("SOLDER", "test") == "13: these tasks wait for each other: test after test"
  expect read_line("[line]\nshape|straight\nbenches|2\nwalk|0") fails Mistake {
    line_number: none,
    message: "[tasks] has no tasks",
  }
}

test "mistakes in the workers" {
  expect mistake_with("Hùng", "LAN") == "16: \"LAN\" is already on line 15"
  expect mistake_with("Hùng", "Lê, Hùng") == "16: \"Lê, Hùng\" can't have a comma in it"
  expect mistake_with("Lan  | solder, Test\nHùng |", "") == "0: [workers] has no workers"
}

test "a note after a worker's skills isn't taken for more skills" {
  expect mistake_with("Hùng |", "Hùng | pack  # still to learn: solder, test")
    == "16: a comment needs a line of its own, and a skill can only have # before a digit"
  expect read_line(sample.replace("Hùng |", "Hùng | press #2")).workers[1].skills == ["press #2"]
}

test "a note is refused whatever numbered skills come before it or in it" {
  skills = each("press #2", "press #2, oven #10", "solder, #1 jig #2, #3")
  note = each("  # not yet passed: solder, test", " #new, test", " # not press #3, test", " #")
  refusal = "a comment needs a line of its own, and a skill can only have # before a digit"
  expect mistake_with("Hùng |", "Hùng | {skills}") == "no mistake"
  expect mistake_with("Hùng |", "Hùng | {skills}{note}") == "16: {refusal}"
  expect mistake_with("| Solder ", "| {skills}{note}") == "12: {refusal}"
}

test "a damaged file is read or refused, without a panic" (position: u16, new_byte: u8?) {
  var bytes = copy sample.bytes
  at = Int(position) % bytes.size
  if new_byte is some(byte) { bytes[at] = byte } else { bytes.truncate(at) }
  _ = read_line(bytes.utf8_lossy()) catch mistake { expect not mistake.message.is_empty() }
}
