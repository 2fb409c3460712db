import ./line_file

// Lists the first stations of a line, each as its tasks with their benches.
fn first_stations(
  text: Str,
  target_pace: Int,
  quota: Int = 1000,
  benches: Int = 6,
) -> (List<Text>, Bool) {
  line = line_file.read_line(
    "[line]\nbenches|{benches}\nwalk|1\ncross|1\n{text}\n[workers]\nAn|\nBình|\nChi|solder\nDũng|glue"
  )
  problem = Problem(line)
  target = Target(problem, target_pace)
  var staffing = copy problem.staffing, rng = random.new(1)
  progress = Progress(problem, target, staffing.empty_rota())
  found = choices(problem, target, progress, quota, edit staffing, edit rng)
  names = found.stations.map(station => {
    stops = station.stops.map(stop => "{line.tasks[stop.task].id}@{stop.bench}").sorted()
    stops.join(" ") + " x2".repeat(station.people - 1)
  })

  (names.sorted(), found.is_complete)
}

fn expect_stations(text: Str, target_pace: Int, expected: List<Text>) {
  expect first_stations(text, target_pace) == (expected, true)
}

test "a station isn't offered if another task would fit for free" {
  expect_stations("shape|straight\n[tasks]\na||4|||\nb||5|||\nc||6|a||", 1000, [
    "a@1 b@1", "a@1 c@1",
  ])
}

test "a skill may be saved for later, and two that nobody combines are kept apart" {
  expect_stations("shape|straight\n[tasks]\na||2|||\nb||2||solder|\nc||2||glue|", 1000, [
    "a@1", "a@1 b@1", "a@1 c@1",
  ])
}

test "a machine draws the station to its bench, and a second one costs a walk" {
  text =
    "shape|straight\n[equipment]\npress|2\noven|4\n[tasks]\na||2|||\nb||2|a||press\nc||2|b||oven"
  expect_stations(text, 999, ["a@1", "a@2 b@2"])
  expect_stations(text, 1000, ["a@1", "a@2 b@2", "a@2 b@2 c@4"])
}

test "a station on a U can take the first task and the last, if there's time to cross" {
  text = "shape|u\n[tasks]\na||4|||\nb||9|a||\nc||4|b||"
  expect_stations(text, 999, ["a@1", "c@6"])
  expect_stations(text, 1000, ["a@1", "a@1 c@6", "c@6"])
}

test "a slow task doubles its station, which then has room for more" {
  expect_stations("shape|straight\n[tasks]\na||15|||\nb||5|a||\nc||5|b||", 1000, ["a@1 b@1 x2"])
}

test "a slow task is only doubled at a bench with two machines" {
  expect_stations("shape|straight\n[equipment]\npress|1,3,3\n[tasks]\na||15|||press", 1000, [
    "a@3 x2",
  ])
}

test "a station doesn't use up the last bench for a task that it leaves out" {
  tasks = "[equipment]\npress|1\noven|2\n[tasks]\na||2|||press\nb||2|||press\nc||2|||oven"
  expect_stations("shape|straight\n{tasks}", 799, ["a@1 b@1"])
  expect_stations("shape|straight\n{tasks}", 800, ["a@1 b@1", "a@1 b@1 c@2"])
  expect_stations("shape|u\n{tasks.replace("|1", "|6").replace("oven|2", "oven|5")}", 799, [
    "a@6 b@6",
  ])
}

test "the most urgent tasks are tried first" {
  text = "shape|straight\n[equipment]\npress|2\n[tasks]\na||9|||\nb||4|||\nc||9|b||press"
  expect first_stations(text, 900, quota: 1).0 == ["b@1"]
}

test "…but not while their deadline is far off, or the rest would all be left until last" {
  others = List.filled_by(20, at => "a{at}||9|||").join("\n")
  text = "shape|straight\n[equipment]\npress|20\n[tasks]\n{others}\nb||4|||\nc||9|b||press"
  (stations, _) = first_stations(text, 4950, quota: 1, benches: 30)
  expect stations.size == 1 and not stations[0].contains("c@")
}

test "a small quota is owned up to" {
  (stations, is_complete) =
    first_stations("shape|straight\n[tasks]\na||4|||\nb||4|||\nc||4|||", 800, quota: 1)
  expect stations.size == 1 and not is_complete
}
