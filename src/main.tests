// These tests run the real main on a simulated machine.
import random
import shlex
import unicode
import server/scenarios { CommandResult, read_file, run_command, start_command, write_file }
import ./cards
import ./drawn
import ./line { Worker }
import ./model
import ./reliefs
import ./revisions

const torch = """
  [line]
  shape   | straight
  benches | 4
  walk    | 1
  [equipment]
  Press  | 1
  Tester | 3
  [tasks]
  T1 | Press the case | 6  |    |        | Press
  T2 | Solder         | 12 | T1 | solder |
  T3 | Test           | 5  | T2 | test   | Tester
  [workers]
  An   |
  Hùng | solder
  Lan  | solder
  Đức  | test
  """

fn with_tool(scene: fn()) {
  scenarios.run(main, autostart: false, files: [("torch.txt", torch)], scene)
}

fn refusal(exit_code: Int, message: Str) -> CommandResult {
  CommandResult { exit_code, stderr: "balance: {message}\n" }
}

test "plans a line from a file or from standard input" with scenarios {
  with_tool(() => {
    result = run_command("torch.txt")
    expect result.exit_code == 0 and result.stderr == ""
    expect result.stdout.starts_with("""
      Straight line, 4 of 4 workers present

      Output: 600.0 units an hour
      Pace: a unit every 6.00 s, set by stations 1, 2
      No faster plan exists.
      """)
    expect result.stdout.contains("STATION 2: Hùng, Lan\n")
    expect run_command("- --effort 2", input: torch) == result
  })
}

test "divides the work again when people are absent" with scenarios {
  with_tool(() => {
    result = run_command("torch.txt --absent hung")
    expect result.stdout.starts_with("""
      Straight line, 3 of 4 workers present
      Absent: Hùng

      Output: 300.0 units an hour
      """)
    expect result.stdout.contains("STATION 2: Lan\n")
    expect run_command("torch.txt -a Lan -a Hùng,An") == refusal(
      1,
      "no plan exists: nobody present is qualified for\n  T2 (Solder), which needs solder (absent: Hùng, Lan)",
    )
    expect run_command("torch.txt -a an,hung,lan,duc")
      == refusal(1, "no plan exists: nobody is present")
    expect run_command("torch.txt -a Lam")
      == refusal(2, "--absent: there's no worker called \"Lam\"")
    expect run_command("- -a Hung", input: torch + "\nHưng |")
      == refusal(2, "--absent: \"Hung\" could be Hùng or Hưng")
  })
}

test "nobody loses a skill by how it was typed" with scenarios {
  with_tool(() => {
    text = torch.replace("solder", "hóa chất")
    retyped = text.replace("Lan  | hóa chất", each("Lan | hoá chất", "Lan | hóa\u{a0}chất"))
    expect run_command("-", input: retyped) == run_command("-", input: text)
  })
}

// Two tasks of 10 s each, which both need this skill.
fn joints(workers: Str, skill: Str = "solder") -> Text {
  """
    [line]
    shape | straight
    benches | 2
    walk | 1
    [equipment]
    Jig | 1
    [tasks]
    T1 | First joint | 10 | | {skill} | Jig
    T2 | Second joint | 10 | T1 | {skill} |
    [workers]
    {workers}
    """
}

// What's printed when only one person there has the skill.
fn one_station(attendance: Str, busy: Str, spare: Str) -> Text {
  """
    Straight line, {attendance}

    Output: 180.0 units an hour
    Pace: a unit every 20.00 s, set by station 1
    No faster plan exists.
    Free for other work: {spare}

    Station  Workers  Benches   Work  Walking   Pace
          1  {busy}{" ".repeat(9 - busy.char_count())}1        20.00     0.00  20.00

    ------------------------------------------------------------------------
    STATION 1: {busy}
    Bench  Task  Seconds  What to do
        1  T1      10.00  First joint [Jig]
        1  T2      10.00  Second joint
    Work 20.00 s + walking 0.00 s = 20.00 s

    """
}

test "warns of skills that no task needs" with scenarios {
  with_tool(() => {
    expect run_command("-", input: joints("An | soldr\nBình | solder")) == CommandResult {
      stdout: one_station("2 of 2 workers present", busy: "Bình", spare: "An"),
      stderr: "balance: warning: no task needs \"soldr\" (An)\n",
    }

    workers = "An | weld, hoa chat\nBình | HOÁ CHẤT\nChi | Hoa  Chat, hoa chat"
    expect run_command("- --absent chi", input: joints(workers, "hóa chất")) == CommandResult {
      stdout: one_station("2 of 3 workers present\nAbsent: Chi", busy: "Bình", spare: "An"),
      stderr: "balance: warning: no task needs \"weld\" (An), \"hoa chat\" (An, Chi)\n",
    }
  })
}

test "a warning follows the reason for no plan, but not a refusal" with scenarios {
  with_tool(() => {
    text = joints("An | solder; test\nBình | solder")
    expect run_command("- --absent binh", input: text) == refusal(1, """
      no plan exists: nobody present is qualified for
        T1 (First joint), which needs solder (absent: Bình)
        T2 (Second joint), which needs solder (absent: Bình)
      balance: warning: no task needs "solder; test" (An)
      """)
    expect run_command("- --absent Lam", input: text)
      == refusal(2, "--absent: there's no worker called \"Lam\"")
    expect run_command("-", input: joints("An | press #2  # not yet passed: solder, test"))
      == refusal(
        2,
        "-:11: a comment needs a line of its own, and a skill can only have # before a digit",
      )
  })
}

test "warns when the wrong person may have been marked absent" with scenarios {
  with_tool(() => {
    text = joints("Thành | solder\nThanh | solder\nThạnh |")
    expect run_command("- --absent thanh", input: text) == CommandResult {
      stdout: one_station("2 of 3 workers present\nAbsent: Thanh", busy: "Thành", spare: "Thạnh"),
      stderr: "balance: warning: Thanh is marked absent, but not Thành or Thạnh\n",
    }

    expect run_command("- --absent thanh,Thành", input: text) == refusal(1, """
      no plan exists: nobody present is qualified for
        T1 (First joint), which needs solder (absent: Thành, Thanh)
        T2 (Second joint), which needs solder (absent: Thành, Thanh)
      balance: warning: Thanh is marked absent, but not Thạnh
      """)
    expect run_command("- --absent Thành", input: text).stderr == ""
    expect run_command("- --absent thanh,Thành,Thạnh", input: text)
      == refusal(1, "no plan exists: nobody is present")
    expect run_command("- --absent thanh,Lam", input: text)
      == refusal(2, "--absent: there's no worker called \"Lam\"")
  })
}

test "says why there is no plan" with scenarios {
  with_tool(() => {
    expect run_command("-", input: torch.replace("Đức  | test", "Đức |")) == refusal(
      1,
      "no plan exists: nobody present is qualified for\n  T3 (Test), which needs test (no such worker is listed)",
    )
    expect run_command("-", input: torch.replace("Press  | 1", "Press | 4")) == refusal(
      1,
      "no plan exists: T3 (Test) can't be done before bench 4, because of its prerequisites' equipment, but there's no Tester there or later",
    )

    one_bench = run_command("-", input: torch.replace("Press  | 1", "Press | 3"))
    expect one_bench.exit_code == 1 and one_bench.stdout == ""
    expect one_bench.stderr.starts_with(
      "balance: no plan exists: someone is qualified for each task"
    )
  })
}

test "says what is wrong with the input" with scenarios {
  with_tool(() => {
    expect run_command("x") == refusal(2, "\"x\": no such file or folder")
    expect run_command("-", input: [0xff, 0xfe])
      == refusal(2, "-: the file has to be saved as UTF-8")
    expect run_command("-", input: "") == refusal(2, "-: [line] has no row for shape")
    expect run_command("-", input: torch.replace("| T2 |", "| T9 |"))
      == refusal(2, "-:11: there's no task \"T9\"")
    expect run_command(each("", "torch.txt --effort 0")).exit_code == 2
    expect run_command("--help").stdout.contains("usage")
  })
}

test "a reader that goes away ends the tool with 141" with scenarios {
  with_tool(() => {
    process = start_command("torch.txt")
    process.close_output()
    expect process.wait_for_exit(1m) == 141
  })
}

test "…and the warnings are still given" with scenarios {
  with_tool(() => {
    write_file("slips.txt", joints("Thành | solder\nThanh | soldr"))
    process = start_command("slips.txt --absent thanh")
    process.close_output()
    expect process.wait_for_exit(1m) == 141
    expect process.stderr() == """
      balance: warning: Thanh is marked absent, but not Thành
      balance: warning: no task needs "soldr" (Thanh)

      """
  })
}

// Works out the warning from the file's own rows, since their order and spelling were drawn too.
fn skills_warning(line: Line, file: Str) -> Text {
  var listed = List<(Text, Text)>()
  for row in unicode.nfc(file).lines() {
    [name, skills] = row.split('|').map(cell => cell.trim()) else continue
    if line.workers.all(worker => worker.name != name) or skills.is_empty() { continue }
    for skill in skills.split(',') { listed.push((skill.trim(), name)) }
  }

  var parts = List<Text>()
  for skill, mentions in listed.group_by(mention => unicode.lower(mention.0)) {
    if line.tasks.any(task => task.skills.has(skill)) { continue }
    parts.push("\"{mentions[0].0}\" ({mentions.map(mention => mention.1).join(", ")})")
  }

  if parts.is_empty() { "" } else { "balance: warning: no task needs {parts.join(", ")}\n" }
}

fn absences(line: Line) -> List<Text> {
  var arguments = List<Text>()
  for worker in line.workers {
    if not worker.is_present { arguments.extend(["--absent", unicode.upper(worker.name)]) }
  }

  arguments
}

// Runs the whole command on a drawn line's file, and sets what it prints beside the line itself.
fn expect_true_answer(seed: Int) {
  line = drawn.random_line(seed)
  file = drawn.file_of(line, seed)
  result = run_command("- {shlex.join(absences(line))}", input: file)
  warning = skills_warning(line, file)
  if model.fastest_pace(line) is some(fastest) {
    expect result.exit_code == 0 and result.stderr == warning
    printout = cards.audit(line, result.stdout)
    expect (printout.pace, printout.pace_bound) == (fastest, fastest)
    return
  }

  expect result.exit_code == 1 and result.stdout == ""
  expect result.stderr.starts_with("balance: no plan exists: ")
  expect result.stderr.ends_with("\n{warning}")
  expect not result.stderr.trim_suffix(warning).contains("warning")

  // Every task that nobody present can do is listed, with those who could.
  present = line.workers.filter(worker => worker.is_present)
  expect result.stderr.contains("nobody is present") == present.is_empty()
  if present.is_empty() { return }
  for task in line.tasks {
    able = line.workers.filter(worker => task.skills.all(skill => worker.skills.has(skill)))
    row = result.stderr.lines().first_where(row => row.starts_with("  {task.id}"))
    expect (row is none) == able.any(worker => worker.is_present)
    if row is some(text) {
      expect line.workers.all(worker => text.contains(worker.name) == able.has(worker))
    }
  }
}

test "a drawn file gets the fastest plan on true cards, or a true refusal" (seed: u32)
    with scenarios {
  set_time_limit(120s)
  with_tool(() => expect_true_answer(seed))
}

test "…and so do a fixed three hundred" with scenarios {
  set_time_limit(120s)
  with_tool(() => for seed in 0..300 { expect_true_answer(seed) })
}

// A row has a name without accents, and then others that are the same but for their accents.
const alike_names: List<List<Text>> = [
  ["Thanh", "Thành", "THẠNH"],
  ["hung", "Hùng", "Hưng", "Hừng"],
  ["Duc", "Đức", "Đuc"],
  ["Thanh  Hoa", "Thanh Hoà", "Thành\u{a0}Hoa"],
  ["Than", "Thân"],
]

// Lists some of those people in any order, and marks some of them absent in another.
fn expect_true_warnings(seed: Int) {
  var rng = random.new(seed)
  var listed = alike_names.flat_map(row => row).filter(_ => rng.chance(0.8))
  var absent = listed.filter(_ => rng.chance(0.5))
  rng.shuffle(edit listed)
  rng.shuffle(edit absent)

  var warnings = ""
  for name in listed.filter(name => absent.has(name)) {
    row = alike_names.first_where(row => row[0] == name) else continue
    present = listed.filter(other => row.has(other) and not absent.has(other))
    if present.is_empty() { continue }
    warnings.add("balance: warning: {name} is marked absent, but not {present.join(" or ")}\n")
  }

  // An is there to do the work, with a skill to spare.
  file = joints("An | solder, weld" + listed.map(name => "\n{name} |").join(""))
  typed = unicode.nfd(unicode.upper(absent.join(",")))
  result = run_command(shlex.join(["-", "--absent", typed]), input: file)
  expect result.stderr == warnings + "balance: warning: no task needs \"weld\" (An)\n"
  expect result.exit_code == 0 and result.stdout.contains("STATION 1: An\n")

  away = listed.filter(name => absent.has(name)).join(", ")
  expect result.stdout.contains("\nAbsent: {away}\n") == not absent.is_empty()
}

test "each absent name that could have meant someone present is warned of, and no other"
    with scenarios {
  set_time_limit(120s)
  with_tool(() => for seed in 0..200 { expect_true_warnings(seed) })
}

const torch_plan = "[plan]\n1 | An | T1\n2 | Hùng, Lan | T2\n3 | Đức | T3\n"

test "saves the plan that it prints, in place of nothing or of another plan" with scenarios {
  with_tool(() => {
    if each(false, true) {
      write_file("plan.txt", each("", "# Monday\n[Plan]\n9 | Vy | T9\n"))
    }

    expect run_command("torch.txt --save plan.txt") == run_command("torch.txt")
    expect read_file("plan.txt") == torch_plan
  })
}

test "never replaces a file that isn't a plan" with scenarios {
  with_tool(() => {
    write_file("slips.txt", joints("An | soldr\nBình | solder"))
    expect run_command(each("torch.txt", "slips.txt") + " --save torch.txt")
      == refusal(2, "--save: torch.txt is neither empty nor headed [plan]")
    expect read_file("torch.txt") == torch
  })
}

test "saves nothing if there's no plan" with scenarios {
  with_tool(() => {
    write_file("plan.txt", torch_plan)
    expect run_command("torch.txt -a duc --save plan.txt").exit_code == 1
    expect run_command("torch.txt -a duc --save new.txt").exit_code == 1
    expect read_file("plan.txt") == torch_plan and read_file("new.txt") is none
  })
}

test "a failed save exits with 3, after the cards and before the warnings" with scenarios {
  with_tool(() => {
    text = joints("An | soldr\nBình | solder")
    usual = run_command("-", input: text)
    expect run_command("- --save nowhere/plan.txt", input: text) == CommandResult {
      exit_code: 3,
      stdout: usual.stdout,
      stderr: "balance: the plan wasn't saved: \"nowhere/plan.txt\": no such file or folder\n"
        + usual.stderr,
    }
  })
}

test "the plan is saved even if the cards' reader has gone" with scenarios {
  with_tool(() => {
    process = start_command("torch.txt --save plan.txt")
    process.close_output()
    expect process.wait_for_exit(1m) == 141
    expect read_file("plan.txt") == torch_plan
  })
}

test "a kill, a power cut or a failing disk leaves the old plan or the new one" with scenarios {
  with_tool(() => {
    write_file("plan.txt", torch_plan)
    scenarios.check_all_or_nothing("torch.txt -a lan --save plan.txt")
  })
}

test "starts from a saved plan, and can save over it" with scenarios {
  with_tool(() => {
    write_file("plan.txt", torch_plan.replace(" T3", ""))
    expect run_command("torch.txt --from plan.txt --save plan.txt").stdout
      .contains("exists.\n\nChanges: 1\n  T3: new -> bench 3\n\nStation ")
    expect read_file("plan.txt") == torch_plan
  })
}

test "a bad old plan is refused, with no cards, no warning and nothing saved" with scenarios {
  with_tool(() => {
    write_file("plan.txt", "[plan]\n1 | An | T1\n2 | Lan | T2\n")
    write_file("latin.txt", [0xe0, 0x0a])
    text = joints("An | soldr\nBình | solder")
    expect run_command("- --from plan.txt --save new.txt", input: text)
      == refusal(2, "plan.txt:3: there's no worker called \"Lan\"")
    expect read_file("new.txt") is none
    expect run_command("torch.txt --from x") == refusal(2, "\"x\": no such file or folder")
    expect run_command("torch.txt --from torch.txt") == refusal(2, "torch.txt:1: expected [plan]")
    expect run_command("torch.txt --from latin.txt")
      == refusal(2, "latin.txt: the file has to be saved as UTF-8")
  })
}

// The old plan is drawn at random, or else it's the full staff's with a few things moved.
fn drawn_old_plan(line: Line, seed: Int) -> OldPlan {
  var rng = random.stream(seed, 4)
  if rng.chance(0.3) { return drawn.random_plan(line, seed) }

  full_staff = Line {
    ..line,
    workers: line.workers.map(worker => Worker { ..worker, is_present: true }),
  }

  found = balance.balance(full_staff, 100_000) catch _ { return drawn.random_plan(line, seed) }
  var usual = OldPlan.of(line, found.plan.layout)
  drawn.stir(edit usual, line, rng.below(4), edit rng)
  usual
}

fn in_units(tenths: Int) -> Text { "{tenths / 10}.{tenths % 10}" }

fn expect_fewest_changes(seed: Int) {
  line = drawn.random_line(seed)
  usual = drawn_old_plan(line, seed)
  file = drawn.file_of(line, seed)
  write_file("line.txt", file)
  write_file("usual.txt", drawn.file_of_plan(usual, line, seed))
  command = "line.txt {shlex.join(absences(line))}"
  fastest = model.fastest_pace(line) else {
    expect run_command("{command} --from usual.txt") == run_command(command)
    return
  }

  // The output that's asked for is just that of some pace, or a tenth above it.
  var rng = random.stream(seed, 5), from = "--from usual.txt", slowest = fastest
  asked = 3_600_000 / rng.between(fastest.ceil_div(2), 3 * fastest) + rng.below(2)
  will_do = rng.chance(0.5)
  if will_do {
    from.add(" --enough {in_units(asked)}")
    while 3_600_000 / (slowest + 1) >= asked { slowest += 1 }
  }

  result = run_command("{command} {from} --save usual.txt")
  expect result.exit_code == 0 and result.stderr == skills_warning(line, file)
  revision = revisions.audit(line, file, usual, result.stdout)
  pace = revision.printout.pace
  expect (revision.changes, pace) == model.fewest_changes(line, usual, slowest)

  var on_speed: List<Text> = ["No faster plan exists."]
  if pace > fastest {
    on_speed = [
      "With more changes, the line can make {in_units(3_600_000 / fastest)} units an hour.",
    ]
  }

  if will_do and 3_600_000 / pace < asked {
    on_speed.push("That's short of the {in_units(asked)} asked for.")
  }

  expect revision.on_speed == on_speed

  // What was saved gives the same cards tomorrow.
  again = run_command("{command} {from}").stdout
  expect again.contains("\n\nChanges: 0\n\n")
  expect again.cut_text("\n\nStation ").1 == result.stdout.cut_text("\n\nStation ").1
}

test "a small line gets the fewest changes, and an exact list of them" (seed: u32) with scenarios {
  set_time_limit(120s)
  with_tool(() => expect_fewest_changes(seed))
}

test "…and so do a fixed five hundred" with scenarios {
  set_time_limit(120s)
  with_tool(() => for seed in 0..500 { expect_fewest_changes(seed) })
}

test "--enough needs --from, and a number above 0 with at most one decimal" with scenarios {
  with_tool(() => {
    write_file("plan.txt", torch_plan)
    alone = run_command("torch.txt --enough 100")
    expect alone.exit_code == 2
      and alone.stdout == ""
      and alone.stderr.contains("--enough needs --from")
    wrong = run_command("torch.txt --from plan.txt --enough " + each("0", "-5", "1.25", "many"))
    expect wrong.exit_code == 2
      and wrong.stdout == ""
      and wrong.stderr.contains("at most one decimal")
  })
}

test "nobody relieves a station whose tasks they aren't qualified for" with scenarios {
  with_tool(() => {
    text = joints("An | test\nBình | solder")
    expect run_command("- --relief", input: text) == run_command("-", input: text)

    // Stations 1 and 2 are as slow as each other, but only Vy can solder.
    write_file("plan.txt", torch_plan)
    printed =
      run_command("- --from plan.txt --relief", input: torch + "\nEm |\nMai |\nVy | solder").stdout
    expect printed.contains(
      "\nRelief: Em at station 1, Vy at station 2\nFree for other work: Mai\n"
    )
  })
}

// Runs a drawn line with and without --relief, and with the other options drawn too.
fn expect_only_reliefs_added(seed: Int) {
  var rng = random.stream(seed, 6)
  line = drawn.random_line(seed)
  old_file = drawn.file_of_plan(drawn_old_plan(line, seed), line, seed)
  write_file("line.txt", drawn.file_of(line, seed))
  from = ["", "--from usual.txt", "--from usual.txt --enough {rng.between(1, 400)}"][rng.below(3)]
  command = "line.txt {shlex.join(absences(line))} {from} --save usual.txt"

  write_file("usual.txt", old_file)
  without = run_command(command)
  saved = read_file("usual.txt")

  write_file("usual.txt", old_file)
  expect run_command("{command} --relief")
    == CommandResult { ..without, stdout: reliefs.added_to(line, without.stdout) }
  expect read_file("usual.txt") == saved
}

test "--relief adds the right reliefs, and changes nothing else" (seed: u32) with scenarios {
  set_time_limit(120s)
  with_tool(() => expect_only_reliefs_added(seed))
}

test "…and so it does for a fixed four hundred" with scenarios {
  set_time_limit(120s)
  with_tool(() => for seed in 0..400 { expect_only_reliefs_added(seed) })
}
