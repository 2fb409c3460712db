// The owner's own examples of faults that the program has had.
import server/scenarios { CommandResult, run_command }
import ./main

fn with_files(line: Str, usual: Str, scene: fn()) {
  scenarios.run(
    main.main,
    autostart: false,
    files: [("line.txt", line), ("usual.txt", usual)],
    scene,
  )
}

const two_tasks = """
  [line]
  shape | straight
  benches | 2
  walk | 1
  [tasks]
  T1 | Load the case | 10 | | |
  T2 | Solder | 20 | T1 | solder |
  [workers]
  An |
  Chi | solder

  """

const two_cards = """
  Straight line, 2 of 2 workers present

  Output: 180.0 units an hour
  Pace: a unit every 20.00 s, set by station 2
  No faster plan exists.

  Station  Workers  Benches   Work  Walking   Pace
        1  An       1        10.00     0.00  10.00
        2  Chi      2        20.00     0.00  20.00

  ------------------------------------------------------------------------
  STATION 1: An
  Bench  Task  Seconds  What to do
      1  T1      10.00  Load the case
  Work 10.00 s + walking 0.00 s = 10.00 s

  ------------------------------------------------------------------------
  STATION 2: Chi
  Bench  Task  Seconds  What to do
      2  T2      20.00  Solder
  Work 20.00 s + walking 0.00 s = 20.00 s

  """

test "saving to a folder says that it's a folder" with scenarios {
  with_files(two_tasks, "", () => {
    expect run_command("line.txt --save .") == CommandResult {
      exit_code: 3,
      stdout: two_cards,
      stderr: "balance: the plan wasn't saved: \".\": it's a folder\n",
    }
  })
}

test "an invisible character doesn't turn a comment into a worker, or fill a cell" with scenarios {
  line = each(
    two_tasks.replace("Chi |", "\u{feff}# Lan | solder\nChi |"),
    two_tasks.replace("| 10 | | |", "| 10 | | \u{200b} |"),
  )

  with_files(line, "", () => {
    expect run_command("line.txt") == CommandResult { stdout: two_cards }
  })
}

test "…or make a name" with scenarios {
  with_files(two_tasks + "\u{200b} | solder\n", "", () => {
    expect run_command("line.txt")
      == CommandResult { exit_code: 2, stderr: "balance: line.txt:11: the first cell is empty\n" }
    expect run_command("- --absent \u{200b},", input: two_tasks)
      == CommandResult { stdout: two_cards }
  })
}

test "…or spoil a number, a heading or an old plan" with scenarios {
  line = two_tasks
    .replace("| 10 | | |", "| 10\u{200b} | \u{200b} | | \u{200b}")
    .replace("[workers]", "\u{200b}\n\u{feff}[workers]")
  usual = "[plan]\n\u{200b}# bench | workers | tasks\n1 | An | T1\n\u{200b}2 | Chi | T2\n"
  with_files(line, usual, () => {
    expect run_command("line.txt --from usual.txt")
      == CommandResult { stdout: two_cards.replace("exists.\n", "exists.\n\nChanges: 0\n") }
  })
}

// Each bench has a jig with three tasks, one of which only its own worker can do. The last task of
// each four can be done anywhere, but only fits at that bench.
test "ten people at ten jigs each get a station" with scenarios {
  set_time_limit(120s)
  var line = "[line]\nshape | straight\nbenches | 10\nwalk | 0.50\ncross | 0.00\ncrew | 2\n"
  var table_rows = "", cards = ""
  for b in 1..=10 {
    line.add("[equipment]\nJig{b} | {b}\n[workers]\nW{b} | s{b}\n[tasks]\n")
    table_rows.add("{padded(b, 7)}  {"W{b}".pad_end(9)}{"{b}".pad_end(9)}25.00     0.00  25.00\n")
    cards.add("\n{"-".repeat(72)}\nSTATION {b}: W{b}\nBench  Task  Seconds  What to do\n")
    for (letter, time) in [("A", 4), ("B", 5), ("C", 14 - b), ("D", 2 + b)] {
      skill = if letter == "A" { "s{b}" } else { "" }
      (jig, note) = if letter == "D" { ("", "") } else { ("Jig{b}", " [Jig{b}]") }
      line.add("{letter}{b} | do | {time}.00 | | {skill} | {jig}\n")
      cards.add("{padded(b, 5)}  {"{letter}{b}".pad_end(4)}{padded(time, 6)}.00  do{note}\n")
    }

    cards.add("Work 25.00 s + walking 0.00 s = 25.00 s\n")
  }

  summary = """
    Straight line, 10 of 10 workers present

    Output: 144.0 units an hour
    Pace: a unit every 25.00 s, set by stations 1, 2, 3, 4, 5, 6, 7, 8, 9, 10
    No faster plan exists.

    Station  Workers  Benches   Work  Walking   Pace

    """

  with_files(line, "", () => {
    expect run_command("line.txt") == CommandResult { stdout: summary + table_rows + cards }
  })
}

fn padded(number: Int, width: Size) -> Text { "{number}".pad_start(width) }
