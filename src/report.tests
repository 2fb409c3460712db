import ./cards
import ./drawn
import ./line_file
import ./plan { Layout }
import ./reliefs

const sample = """
  [line]
  product | Đèn pin
  shape   | u
  benches | 6
  walk    | 1
  cross   | 1.5
  [equipment]
  Máy đo | 5
  [tasks]
  T1 | Lấy vỏ   | 3    |    |     |
  T2 | Hàn dây  | 18.5 | T1 | hàn |
  T3 | Đo sáng  | 8    | T2 |     | Máy đo
  T4 | Đóng gói | 4.1  | T3 |     |
  [workers]
  An   |
  Bình | hàn
  Chi  | hàn
  Dũng | hàn
  Em   |
  Giang |
  """

fn sample_plan() -> Plan {
  var line = line_file.read_line(sample)
  line.workers[3].is_present = false
  steps = [
    Step { task: 0, bench: 1, station: 0 },
    Step { task: 1, bench: 2, station: 2 },
    Step { task: 2, bench: 5, station: 1 },
    Step { task: 3, bench: 6, station: 0 },
  ]

  plan.check(line, Layout(steps, [[0], [4], [1, 2]]))
}

test "the summary and the cards" {
  expect report(Balanced { plan: sample_plan(), pace_bound: 1010 }) == """
    Đèn pin
    U-shaped line, 5 of 6 workers present
    Absent: Dũng

    Output: 356.4 units an hour
    Pace: a unit every 10.10 s, set by station 1
    No faster plan exists.
    Free for other work: Giang

    Station  Workers    Benches   Work  Walking   Pace
          1  An         1, 6      7.10     3.00  10.10
          2  Bình, Chi  2        18.50     0.00   9.25
          3  Em         5         8.00     0.00   8.00

    ------------------------------------------------------------------------
    STATION 1: An
    Serve both arms: one unit on the way out, then another on the way back.
    Bench  Task  Seconds  What to do
        1  T1       3.00  Lấy vỏ
        6  T4       4.10  Đóng gói
    Work 7.10 s + walking 3.00 s = 10.10 s

    ------------------------------------------------------------------------
    STATION 2: Bình, Chi
    Take units in turn. Each of you does every task on your own unit.
    Bench  Task  Seconds  What to do
        2  T2      18.50  Hàn dây
    Work 18.50 s + walking 0.00 s = 18.50 s each, so a unit every 9.25 s

    ------------------------------------------------------------------------
    STATION 3: Em
    Bench  Task  Seconds  What to do
        5  T3       8.00  Đo sáng [Máy đo]
    Work 8.00 s + walking 0.00 s = 8.00 s

    """
}

test "a plan that may not be the best says so" {
  expect report(Balanced { plan: sample_plan(), pace_bound: 925 })
    .contains("\nThis is the fastest plan found. None can be faster than 9.25 s.\n")
}

test "a search that gave up doesn't say that no plan exists" {
  expect no_plan(:not_found) == "no plan was found, though one may exist: try a higher --effort"
}

// Plans a drawn line quickly, and reads its cards back.
fn audited(line: Line) -> cards.Printout? {
  found = balance.balance(line, 20_000) catch _ { return none }
  printout = cards.audit(line, report(found))
  expect (printout.pace, printout.pace_bound) == (found.plan.pace, found.pace_bound)
  printout
}

test "the cards of a drawn line keep every rule, and their figures are right" (seed: u32) {
  set_time_limit(120s)
  _ = audited(drawn.random_line(seed, scale: each(1, 4)))
}

test "…and a fixed two thousand have every kind of card" {
  set_time_limit(120s)
  var kinds = Set<Text>()
  for seed in 0..2000 {
    var line = drawn.random_line(seed, scale: 1 + seed % 4)

    // This makes a crew of three common.
    line.max_crew = 3
    line.tasks[0].time *= 4

    printout = audited(line) else continue
    if printout.pace_bound < printout.pace { kinds.add("not known to be the best") }
    for card in printout.cards {
      place = if card.is_on_both_arms(line) {
        "both arms"
      } else if card.own_benches().size > 1 {
        "one arm"
      } else {
        "one bench"
      }

      kinds.add("{card.crew.size} at {place}")
    }
  }

  expect kinds.keys().sorted() == [
    "1 at both arms",
    "1 at one arm",
    "1 at one bench",
    "2 at both arms",
    "2 at one arm",
    "2 at one bench",
    "3 at both arms",
    "3 at one arm",
    "3 at one bench",
    "not known to be the best",
  ]
}

test "on a U, a tie for a relief goes by the number on the card" {
  var line = line_file.read_line(sample.replace("18.5", "8").replace("4.1", "1"))
  line.workers[5].skills = ["hàn"]
  line.workers[2].is_present = false
  line.workers[3].is_present = false

  // The plan has card 3's station before card 2's, since it's nearer to the open end.
  layout = Layout { ..sample_plan().layout, crews: [[0], [4], [1]] }
  printed = report(Balanced { plan: plan.check(line, layout), pace_bound: 800 }, wants_relief: true)
  expect printed.contains(
    "set by stations 2, 3\nNo faster plan exists.\nRelief: Giang at station 2\n"
  )
}

test "the reliefs on a thousand drawn lines are those that the leader would choose by hand" {
  set_time_limit(120s)
  var kinds = Set<Text>()
  for seed in 0..1000 {
    line = drawn.random_line(seed, scale: 1 + seed % 4)
    found = balance.balance(line, 20_000) catch _ { continue }
    printed = report(found, wants_relief: true)
    expect printed == reliefs.added_to(line, report(found))

    posted = printed.count(" at station ")
    if posted >= 3 { kinds.add("several reliefs") }
    if printed.contains("\nFree for other work: ") {
      kinds.add(if posted < found.plan.layout.crews.size { "lacks a skill" } else { "none left" })
    }
  }

  expect kinds.keys().sorted() == ["lacks a skill", "none left", "several reliefs"]
}
