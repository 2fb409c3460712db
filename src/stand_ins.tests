// The owner's own examples of --relief.
import server/scenarios { CommandResult, run_command }
import ./main

fn with_files(line: Str, usual: Str, scene: fn()) {
  scenarios.run(
    main.main,
    autostart: false,
    files: [("line.txt", line), ("usual.txt", usual)],
    scene,
  )
}

const one_slow_task = """
  [line]
  shape | straight
  benches | 3
  walk | 1
  crew | 1
  [tasks]
  T1 | Load the case | 8 | | |
  T2 | Fit the board | 12 | T1 | |
  T3 | Pack | 9 | T2 | |
  [workers]
  An |
  Bình |
  Chi |
  Dũng |
  """

const two_slow_tasks = """
  [line]
  shape | straight
  benches | 3
  walk | 1
  crew | 1
  [tasks]
  T1 | Load the case | 8 | | |
  T2 | Fit the board | 10 | T1 | |
  T3 | Pack | 10 | T2 | |
  [workers]
  Yến |
  An |
  Bình |
  Lan |
  Chi |
  Dũng |
  """

const two_benches = """
  [line]
  shape | straight
  benches | 2
  walk | 1
  crew | 1
  [tasks]
  T1 | Load the case | 7 | | |
  T2 | Pack | 9 | T1 | |
  [workers]
  An |
  Bình |
  Chi |
  Dũng |
  Giang |
  """

const small_u = """
  [line]
  shape | u
  benches | 3
  walk | 1
  cross | 1
  [equipment]
  Press | 1
  Lamp | 2
  Tester | 3
  [tasks]
  T1 | Press the pins | 5 | | | Press
  T2 | Solder | 20 | T1 | solder |
  T3 | Inspect | 2 | T2 | | Lamp
  T4 | Test | 5 | T3 | test | Tester
  [workers]
  An | test
  Bình | solder
  Chi | solder
  Dũng | test
  """

test "a free worker relieves the slowest station" with scenarios {
  with_files(one_slow_task, "", () => {
    expect run_command("line.txt --relief") == CommandResult {
      stdout: """
        Straight line, 4 of 4 workers present

        Output: 300.0 units an hour
        Pace: a unit every 12.00 s, set by station 2
        No faster plan exists.
        Relief: Dũng at station 2

        Station  Workers  Benches   Work  Walking   Pace
              1  An       1         8.00     0.00   8.00
              2  Bình     2        12.00     0.00  12.00
              3  Chi      3         9.00     0.00   9.00

        ------------------------------------------------------------------------
        STATION 1: An
        Bench  Task  Seconds  What to do
            1  T1       8.00  Load the case
        Work 8.00 s + walking 0.00 s = 8.00 s

        ------------------------------------------------------------------------
        STATION 2: Bình
        Bench  Task  Seconds  What to do
            2  T2      12.00  Fit the board
        Work 12.00 s + walking 0.00 s = 12.00 s
        Relief: Dũng

        ------------------------------------------------------------------------
        STATION 3: Chi
        Bench  Task  Seconds  What to do
            3  T3       9.00  Pack
        Work 9.00 s + walking 0.00 s = 9.00 s

        """,
    }
  })
}

test "reliefs come in the file's order, and a tie goes to the lower number" with scenarios {
  usual = "[plan]\n1 | An | T1\n2 | Bình | T2\n3 | Chi | T3\n"
  with_files(two_slow_tasks, usual, () => {
    expect run_command("line.txt --absent Lan --from usual.txt --relief") == CommandResult {
      stdout: """
        Straight line, 5 of 6 workers present
        Absent: Lan

        Output: 360.0 units an hour
        Pace: a unit every 10.00 s, set by stations 2, 3
        No faster plan exists.
        Relief: Yến at station 2, Dũng at station 3

        Changes: 0

        Station  Workers  Benches   Work  Walking   Pace
              1  An       1         8.00     0.00   8.00
              2  Bình     2        10.00     0.00  10.00
              3  Chi      3        10.00     0.00  10.00

        ------------------------------------------------------------------------
        STATION 1: An
        Bench  Task  Seconds  What to do
            1  T1       8.00  Load the case
        Work 8.00 s + walking 0.00 s = 8.00 s

        ------------------------------------------------------------------------
        STATION 2: Bình
        Bench  Task  Seconds  What to do
            2  T2      10.00  Fit the board
        Work 10.00 s + walking 0.00 s = 10.00 s
        Relief: Yến

        ------------------------------------------------------------------------
        STATION 3: Chi
        Bench  Task  Seconds  What to do
            3  T3      10.00  Pack
        Work 10.00 s + walking 0.00 s = 10.00 s
        Relief: Dũng

        """,
    }
  })
}

test "someone who gets no station stays free" with scenarios {
  usual = "[plan]\n1 | Bình | T1\n2 | Giang | T2\n"
  with_files(two_benches, usual, () => {
    expect run_command("line.txt --from usual.txt --relief") == CommandResult {
      stdout: """
        Straight line, 5 of 5 workers present

        Output: 400.0 units an hour
        Pace: a unit every 9.00 s, set by station 2
        No faster plan exists.
        Relief: An at station 2, Chi at station 1
        Free for other work: Dũng

        Changes: 0

        Station  Workers  Benches  Work  Walking  Pace
              1  Bình     1        7.00     0.00  7.00
              2  Giang    2        9.00     0.00  9.00

        ------------------------------------------------------------------------
        STATION 1: Bình
        Bench  Task  Seconds  What to do
            1  T1       7.00  Load the case
        Work 7.00 s + walking 0.00 s = 7.00 s
        Relief: Chi

        ------------------------------------------------------------------------
        STATION 2: Giang
        Bench  Task  Seconds  What to do
            2  T2       9.00  Pack
        Work 9.00 s + walking 0.00 s = 9.00 s
        Relief: An

        """,
    }
  })
}

test "neither line is printed if nobody is free" with scenarios {
  usual = "[plan]\n1 | An | T1\n2 | Bình | T2\n3 | Chi | T3\n"
  with_files(one_slow_task, usual, () => {
    expect run_command("line.txt --absent Dũng --from usual.txt --relief") == CommandResult {
      stdout: """
        Straight line, 3 of 4 workers present
        Absent: Dũng

        Output: 300.0 units an hour
        Pace: a unit every 12.00 s, set by station 2
        No faster plan exists.

        Changes: 0

        Station  Workers  Benches   Work  Walking   Pace
              1  An       1         8.00     0.00   8.00
              2  Bình     2        12.00     0.00  12.00
              3  Chi      3         9.00     0.00   9.00

        ------------------------------------------------------------------------
        STATION 1: An
        Bench  Task  Seconds  What to do
            1  T1       8.00  Load the case
        Work 8.00 s + walking 0.00 s = 8.00 s

        ------------------------------------------------------------------------
        STATION 2: Bình
        Bench  Task  Seconds  What to do
            2  T2      12.00  Fit the board
        Work 12.00 s + walking 0.00 s = 12.00 s

        ------------------------------------------------------------------------
        STATION 3: Chi
        Bench  Task  Seconds  What to do
            3  T3       9.00  Pack
        Work 9.00 s + walking 0.00 s = 9.00 s

        """,
    }
  })
}

test "a relief goes by pace and not work, is free in the changes, and isn't saved" with scenarios {
  usual = "[plan]\n1 | An | T1\n2 | Bình, Chi, Dũng | T2, T3\n3 | An | T4\n"
  with_files(small_u, usual, () => {
    expect run_command("line.txt --from usual.txt --enough 290 --save usual.txt --relief")
      == CommandResult {
        stdout: """
          U-shaped line, 4 of 4 workers present

          Output: 300.0 units an hour
          Pace: a unit every 12.00 s, set by station 1
          With more changes, the line can make 327.2 units an hour.
          Relief: Dũng at station 1

          Changes: 1
            Dũng: bench 2 -> free

          Station  Workers    Benches   Work  Walking   Pace
                1  An         1, 3     10.00     2.00  12.00
                2  Bình, Chi  2        22.00     0.00  11.00

          ------------------------------------------------------------------------
          STATION 1: An
          Serve both arms: one unit on the way out, then another on the way back.
          Bench  Task  Seconds  What to do
              1  T1       5.00  Press the pins [Press]
              3  T4       5.00  Test [Tester]
          Work 10.00 s + walking 2.00 s = 12.00 s
          Relief: Dũng

          ------------------------------------------------------------------------
          STATION 2: Bình, Chi
          Take units in turn. Each of you does every task on your own unit.
          Bench  Task  Seconds  What to do
              2  T2      20.00  Solder
              2  T3       2.00  Inspect [Lamp]
          Work 22.00 s + walking 0.00 s = 22.00 s each, so a unit every 11.00 s

          """,
      }

    expect run_command("line.txt --from usual.txt --enough 290") == CommandResult {
      stdout: """
        U-shaped line, 4 of 4 workers present

        Output: 300.0 units an hour
        Pace: a unit every 12.00 s, set by station 1
        With more changes, the line can make 327.2 units an hour.
        Free for other work: Dũng

        Changes: 0

        Station  Workers    Benches   Work  Walking   Pace
              1  An         1, 3     10.00     2.00  12.00
              2  Bình, Chi  2        22.00     0.00  11.00

        ------------------------------------------------------------------------
        STATION 1: An
        Serve both arms: one unit on the way out, then another on the way back.
        Bench  Task  Seconds  What to do
            1  T1       5.00  Press the pins [Press]
            3  T4       5.00  Test [Tester]
        Work 10.00 s + walking 2.00 s = 12.00 s

        ------------------------------------------------------------------------
        STATION 2: Bình, Chi
        Take units in turn. Each of you does every task on your own unit.
        Bench  Task  Seconds  What to do
            2  T2      20.00  Solder
            2  T3       2.00  Inspect [Lamp]
        Work 22.00 s + walking 0.00 s = 22.00 s each, so a unit every 11.00 s

        """,
    }
  })
}
