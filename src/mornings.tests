// The owner's own examples of starting from an old plan.
import server/scenarios { CommandResult, read_file, run_command }
import ./main

fn with_files(line: Str, usual: Str, scene: fn()) {
  scenarios.run(
    main.main,
    autostart: false,
    files: [("line.txt", line), ("usual.txt", usual)],
    scene,
  )
}

const three_benches = """
  [line]
  shape | straight
  benches | 3
  walk | 1
  [tasks]
  T1 | Load the case | 4 | | |
  T2 | Fold the box | 6 | | |
  T3 | Solder | 10 | T1 | solder |
  T4 | Test | 10 | T2, T3 | test |
  [workers]
  An |
  Bình | solder
  Chi | solder, test
  Dũng | test
  """

const four_benches = """
  [line]
  shape | straight
  benches | 4
  walk | 1
  [equipment]
  Tester | 4
  [tasks]
  T1 | Load the case | 9 | | |
  T2 | Insert the board | 4 | T1 | |
  T3 | Fit the switch | 6 | T2 | |
  T4 | Close the case | 8 | T3 | |
  T5 | Test | 9 | T4 | test | Tester
  [workers]
  An |
  Bình |
  Chi |
  Dũng | test
  """

const small_u = """
  [line]
  shape | u
  benches | 4
  walk | 1
  cross | 1
  [equipment]
  Press | 1
  Lamp | 2
  Tester | 4
  [tasks]
  T1 | Press the pins | 8 | | press | Press
  T2 | Solder | 18 | T1 | solder |
  T3 | Inspect | 1 | T2 | inspect | Lamp
  T4 | Test | 9 | T3 | test | Tester
  [workers]
  An | press, test
  Bình | solder
  Chi | solder, inspect
  Dũng | test
  """

test "a plan that's still good comes back as it was" with scenarios {
  usual = "[plan]\n# bench | workers | tasks\n3 | CHI | T4\n1 | dũng | t2, T1\n2 | Bình | T3\n"
  with_files(three_benches, usual, () => {
    expect run_command("line.txt --absent an --from usual.txt") == CommandResult {
      stdout: """
        Straight line, 3 of 4 workers present
        Absent: An

        Output: 360.0 units an hour
        Pace: a unit every 10.00 s, set by stations 1, 2, 3
        No faster plan exists.

        Changes: 0

        Station  Workers  Benches   Work  Walking   Pace
              1  Dũng     1        10.00     0.00  10.00
              2  Bình     2        10.00     0.00  10.00
              3  Chi      3        10.00     0.00  10.00

        ------------------------------------------------------------------------
        STATION 1: Dũng
        Bench  Task  Seconds  What to do
            1  T2       6.00  Fold the box
            1  T1       4.00  Load the case
        Work 10.00 s + walking 0.00 s = 10.00 s

        ------------------------------------------------------------------------
        STATION 2: Bình
        Bench  Task  Seconds  What to do
            2  T3      10.00  Solder
        Work 10.00 s + walking 0.00 s = 10.00 s

        ------------------------------------------------------------------------
        STATION 3: Chi
        Bench  Task  Seconds  What to do
            3  T4      10.00  Test
        Work 10.00 s + walking 0.00 s = 10.00 s

        """,
    }
  })
}

test "a plan that's saved over the old one is kept the next day" with scenarios {
  usual = "[plan]\n1 | Dũng | T2, T1\n2 | Bình | T3\n3 | Chi | T4\n"
  with_files(three_benches, usual, () => {
    expect run_command("line.txt --absent Chi --from usual.txt --save usual.txt") == CommandResult {
      stdout: """
        Straight line, 3 of 4 workers present
        Absent: Chi

        Output: 360.0 units an hour
        Pace: a unit every 10.00 s, set by stations 1, 2, 3
        No faster plan exists.

        Changes: 2
          An: free -> bench 1
          Dũng: bench 1 -> bench 3

        Station  Workers  Benches   Work  Walking   Pace
              1  An       1        10.00     0.00  10.00
              2  Bình     2        10.00     0.00  10.00
              3  Dũng     3        10.00     0.00  10.00

        ------------------------------------------------------------------------
        STATION 1: An
        Bench  Task  Seconds  What to do
            1  T2       6.00  Fold the box
            1  T1       4.00  Load the case
        Work 10.00 s + walking 0.00 s = 10.00 s

        ------------------------------------------------------------------------
        STATION 2: Bình
        Bench  Task  Seconds  What to do
            2  T3      10.00  Solder
        Work 10.00 s + walking 0.00 s = 10.00 s

        ------------------------------------------------------------------------
        STATION 3: Dũng
        Bench  Task  Seconds  What to do
            3  T4      10.00  Test
        Work 10.00 s + walking 0.00 s = 10.00 s

        """,
    }

    expect run_command("line.txt --from usual.txt") == CommandResult {
      stdout: """
        Straight line, 4 of 4 workers present

        Output: 360.0 units an hour
        Pace: a unit every 10.00 s, set by stations 1, 2, 3
        No faster plan exists.
        Free for other work: Chi

        Changes: 0

        Station  Workers  Benches   Work  Walking   Pace
              1  An       1        10.00     0.00  10.00
              2  Bình     2        10.00     0.00  10.00
              3  Dũng     3        10.00     0.00  10.00

        ------------------------------------------------------------------------
        STATION 1: An
        Bench  Task  Seconds  What to do
            1  T2       6.00  Fold the box
            1  T1       4.00  Load the case
        Work 10.00 s + walking 0.00 s = 10.00 s

        ------------------------------------------------------------------------
        STATION 2: Bình
        Bench  Task  Seconds  What to do
            2  T3      10.00  Solder
        Work 10.00 s + walking 0.00 s = 10.00 s

        ------------------------------------------------------------------------
        STATION 3: Dũng
        Bench  Task  Seconds  What to do
            3  T4      10.00  Test
        Work 10.00 s + walking 0.00 s = 10.00 s

        """,
    }
  })
}

test "less output takes fewer changes, and too much is out of reach" with scenarios {
  usual = "[plan]\n1 | An | T1\n2 | Bình | T2, T3\n3 | Chi | T4\n4 | Dũng | T5\n"
  with_files(four_benches, usual, () => {
    expect run_command("line.txt --absent Bình --from usual.txt --enough 180") == CommandResult {
      stdout: """
        Straight line, 3 of 4 workers present
        Absent: Bình

        Output: 180.0 units an hour
        Pace: a unit every 20.00 s, set by station 2
        With more changes, the line can make 257.1 units an hour.

        Changes: 1
          Chi: bench 3 -> benches 2, 3

        Station  Workers  Benches   Work  Walking   Pace
              1  An       1         9.00     0.00   9.00
              2  Chi      2, 3     18.00     2.00  20.00
              3  Dũng     4         9.00     0.00   9.00

        ------------------------------------------------------------------------
        STATION 1: An
        Bench  Task  Seconds  What to do
            1  T1       9.00  Load the case
        Work 9.00 s + walking 0.00 s = 9.00 s

        ------------------------------------------------------------------------
        STATION 2: Chi
        Bench  Task  Seconds  What to do
            2  T2       4.00  Insert the board
            2  T3       6.00  Fit the switch
            3  T4       8.00  Close the case
        Work 18.00 s + walking 2.00 s = 20.00 s

        ------------------------------------------------------------------------
        STATION 3: Dũng
        Bench  Task  Seconds  What to do
            4  T5       9.00  Test [Tester]
        Work 9.00 s + walking 0.00 s = 9.00 s

        """,
    }

    expect run_command("line.txt --absent Bình --from usual.txt --enough 300.5") == CommandResult {
      stdout: """
        Straight line, 3 of 4 workers present
        Absent: Bình

        Output: 257.1 units an hour
        Pace: a unit every 14.00 s, set by station 2
        No faster plan exists.
        That's short of the 300.5 asked for.

        Changes: 2
          T2: bench 2 -> bench 1
          T3: bench 2 -> bench 3

        Station  Workers  Benches   Work  Walking   Pace
              1  An       1        13.00     0.00  13.00
              2  Chi      3        14.00     0.00  14.00
              3  Dũng     4         9.00     0.00   9.00

        ------------------------------------------------------------------------
        STATION 1: An
        Bench  Task  Seconds  What to do
            1  T1       9.00  Load the case
            1  T2       4.00  Insert the board
        Work 13.00 s + walking 0.00 s = 13.00 s

        ------------------------------------------------------------------------
        STATION 2: Chi
        Bench  Task  Seconds  What to do
            3  T3       6.00  Fit the switch
            3  T4       8.00  Close the case
        Work 14.00 s + walking 0.00 s = 14.00 s

        ------------------------------------------------------------------------
        STATION 3: Dũng
        Bench  Task  Seconds  What to do
            4  T5       9.00  Test [Tester]
        Work 9.00 s + walking 0.00 s = 9.00 s

        """,
    }
  })
}

test "a new task can break up a crew, and send someone across the U" with scenarios {
  usual = "[plan]\n1 | An | T1\n2 | Bình, Chi | T2\n4 | Dũng | T4\n"
  with_files(small_u, usual, () => {
    expect run_command("line.txt --absent Dũng --from usual.txt") == CommandResult {
      stdout: """
        U-shaped line, 3 of 4 workers present
        Absent: Dũng

        Output: 189.4 units an hour
        Pace: a unit every 19.00 s, set by stations 1, 2
        No faster plan exists.
        Free for other work: Bình

        Changes: 3
          An: bench 1 -> benches 1, 4
          Bình: bench 2 -> free
          T3: new -> bench 2

        Station  Workers  Benches   Work  Walking   Pace
              1  An       1, 4     17.00     2.00  19.00
              2  Chi      2        19.00     0.00  19.00

        ------------------------------------------------------------------------
        STATION 1: An
        Serve both arms: one unit on the way out, then another on the way back.
        Bench  Task  Seconds  What to do
            1  T1       8.00  Press the pins [Press]
            4  T4       9.00  Test [Tester]
        Work 17.00 s + walking 2.00 s = 19.00 s

        ------------------------------------------------------------------------
        STATION 2: Chi
        Bench  Task  Seconds  What to do
            2  T2      18.00  Solder
            2  T3       1.00  Inspect [Lamp]
        Work 19.00 s + walking 0.00 s = 19.00 s

        """,
    }
  })
}

test "an unknown worker is refused, and so is saving over the line's file" with scenarios {
  usual = "[plan]\n1 | Dũng | T2, T1\n2 | Lan | T3\n3 | Chi | T4\n"
  with_files(three_benches, usual, () => {
    expect run_command("line.txt --from usual.txt") == CommandResult {
      exit_code: 2,
      stderr: "balance: usual.txt:3: there's no worker called \"Lan\"\n",
    }

    expect run_command("line.txt --save line.txt") == CommandResult {
      exit_code: 2,
      stderr: "balance: --save: line.txt is neither empty nor headed [plan]\n",
    }

    expect read_file("line.txt") == three_benches
  })
}
