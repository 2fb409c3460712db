// The owner's own examples of faults that the program has had.
import server/scenarios { CommandResult, run_command }
import ./main

fn with_files(line: Str, usual: Str, scene: fn()) {
  scenarios.run(
    main.main,
    autostart: false,
    files: [("line.txt", line), ("usual.txt", usual)],
    scene,
  )
}

const two_tasks = """
  [line]
  shape | straight
  benches | 2
  walk | 1
  [tasks]
  T1 | Load the case | 10 | | |
  T2 | Solder | 20 | T1 | solder |
  [workers]
  An |
  Chi | solder

  """

const two_cards = """
  Straight line, 2 of 2 workers present

  Output: 180.0 units an hour
  Pace: a unit every 20.00 s, set by station 2
  No faster plan exists.

  Station  Workers  Benches   Work  Walking   Pace
        1  An       1        10.00     0.00  10.00
        2  Chi      2        20.00     0.00  20.00

  ------------------------------------------------------------------------
  STATION 1: An
  Bench  Task  Seconds  What to do
      1  T1      10.00  Load the case
  Work 10.00 s + walking 0.00 s = 10.00 s

  ------------------------------------------------------------------------
  STATION 2: Chi
  Bench  Task  Seconds  What to do
      2  T2      20.00  Solder
  Work 20.00 s + walking 0.00 s = 20.00 s

  """

test "saving to a folder says that it's a folder" with scenarios {
  with_files(two_tasks, "", () => {
    expect run_command("line.txt --save .") == CommandResult {
      exit_code: 3,
      stdout: two_cards,
      stderr: "balance: the plan wasn't saved: \".\": it's a folder\n",
    }
  })
}
