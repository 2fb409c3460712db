# balance

Divides a product's assembly tasks among the workers who are present, on a straight or U-shaped
line, so that the slowest station is as quick as it can be made. It prints the expected hourly
output and a card for each station.

    stet build
    tmp/main examples/charger.txt --absent hung,lan,tuan

```text
Sạc USB-C 20 W
U-shaped line, 14 of 17 workers present
Absent: Hùng, Lan, Tuấn

Output: 175.6 units an hour
Pace: a unit every 20.50 s, set by station 1
No faster plan exists.
…
STATION 11: Mai, Nam
Take units in turn. Each of you does every task on your own unit.
Bench  Task  Seconds  What to do
   15  T22     28.00  Test under load [Load tester]
   16  T23      6.00  Mark the serial number [Laser marker]
Work 34.00 s + walking 1.60 s = 35.60 s each, so a unit every 17.80 s
```

It exits with 1 if it has no plan, 2 for a mistake in a file or the command, and 3 if it can't
write the output or save the plan. For the line's file, a name of `-` reads standard input.

## Where the search falls short
The search stops when it knows that no plan is faster, or else when its effort runs out. It then says
how much faster a plan could be at most. `--effort 10` searches ten times as long.

**A plan can be poor or missing, on a straight line as on a U,** mostly where there are many machines
and also scarce skills, or where a machine stands at benches far apart. This table is for made-up lines
that were built around a known plan. It gives the worst pace of six lines, as a multiple of that plan's,
so 2.0 means half the output. A line is "missed" if it got "no plan was found".

| Line | Shape | 10 people | 20 | 40 | 100 |
|-|-|-:|-:|-:|-:|
| A jig at each bench, for 3 tasks in 10, and no skills | either | 0.9 | 0.9 | 0.8 | 0.8 |
| The same, and each person has 4 of 12 skills | straight | 0.9 | 1.2 | 1.5, and 1 missed | 2.7, and 1 missed |
| | U | 0.9 | 0.9 | 0.8 | 2.4 |
| Each jig at two benches, and no time to spare | either | 1.6 | 1.2 | 1.4 | 2.5 |
| Machines for 4 tasks in 10, 4 of 20 skills, and no time to spare | straight | 1.0 | 1.0 | 4.7 | all 6 missed |
| | U | 1.0 | 1.0 | 1.4 | 4.6, and 5 missed |

Other lines had crews, stations of several benches and no time to spare. Up to about 20 people, each
got its known pace. With 40 to 80, the worst of ten was 2.0 when straight, and 2.9 as a U.

On the largest of these, more effort helps little. If you have a good plan, give it to `--from`.

### Time
The usual effort takes about five seconds, or ten on a U. But a first, rough pass is always finished,
and **nothing limits its time**, so lines beyond about 100 people or 1,000 tasks can take far longer.
These times are for made-up U-shaped lines, which have two machines unless it says otherwise:

| People | Tasks | Skills | Time |
|-:|-:|-:|-:|
| 100 | 1,000 | 5 | 6 s |
| 100 | 1,000 | 50 | 4 s |
| 100 | 1,000, with a jig at each bench | 0 | 8 s, or 3 s if it's straight |
| 100 | 500, with each jig at two benches | 0 | 14 s, or 5 s if it's straight |
| 100 | 3,000 | 20 | 3 s |
| 300 | 1,300 | 20 | 4 s |
| 500 | 2,200 | 20 | 12 s |
| 1,000 | 4,000 | 5 | 6 s |
| 1,000 | 4,300 | 20 | 77 s |
| 10 | 10,000, with no prerequisites or machines | 0 | 38 s, and 450 MB |

### Memory
**Memory has no limit, and grows with `--effort`.** A small line can take the most, if its tasks can
come in almost any order.

| People | Tasks | Usual effort | `--effort 10` |
|-:|-:|-:|-:|
| 2 | 30, with no prerequisites | 1.1 GB | 6.3 GB |
| 30 | about 130, on a U with 8 skills | 180 MB | 1.3 GB |
| 100 | 1,000, on a U with 50 skills | 70 MB | 530 MB |
| 100 | 1,000, with a jig at each bench | 16 MB | 24 MB |

## Starting from the usual plan
    tmp/main examples/charger.txt --save usual.txt
    tmp/main examples/charger.txt --from usual.txt --absent hung,lan,tuan --enough 160

```text
Output: 163.6 units an hour
Pace: a unit every 22.00 s, set by station 6
With more changes, the line can make 175.6 units an hour.

Changes: 7
  Chi: bench 5 -> bench 6
  Linh: bench 13 -> benches 13, 15
  Mai: benches 15, 16 -> benches 13, 15
  Quân: benches 15, 16 -> bench 6
  Yến: free -> benches 5, 16
  T10: bench 5 -> bench 6
  T17: bench 6 -> bench 3
```

`--from FILE` starts from an old plan. Of the plans that are at least as fast as the one you'd get
without it, it looks for the one with the fewest changes, and then the fastest. A change is a present
worker whose benches differ, or a task that's new or at another bench. Tasks that stay at a bench keep
their order, where prerequisites allow. Where they don't, the card gets the new order, but **a new order
of tasks at a bench isn't listed as a change.** An old plan that keeps every rule and is fast enough
comes back as it was.

Perhaps each absent worker's place can be filled by a different present worker who isn't in the old
plan. If the result keeps every rule, today's plan also has to be at least as fast as that, on a line of
any size.

`--enough N` also allows any plan whose output is at least N units an hour. Without it, the morning
above takes 11 changes. If the plan's output is below N, the summary says so.

`--save FILE` also writes the plan that's printed, and FILE may be the one given to `--from`. It's
replaced whole or left untouched, and only if it's empty or headed `[plan]`. Nothing is saved if there's
no plan, or if the cards can't be written. **It doesn't keep comments** that were in the file.

A plan's file is typed like the line's, with a row for each bench in use:

```text
[plan]
# bench | workers | tasks
5 | Chi, Hùng | T09, T10
```

A worker may be in several rows, and either list may be empty. An old plan may break any rule, or leave
out people and tasks. It's refused if it has an unknown worker, task or bench, or a task or bench twice.

**The changes are sure to be the fewest only up to 5 tasks, 4 people present and 6 benches,** where
every plan is tried. Beyond that, they're the fewest found in about five more seconds, or N times as
long with `--effort N`. That can also find a faster plan to keep up with, which may take more changes.
On the sample, any one absence takes 6 at most. On a larger line with no time to spare, the search can
fail to mend the old plan, and then gives nearly the plan that you'd get without it. `--enough` helps
most there. These are for made-up lines with one person away, and nobody free to stand in:

| People | Tasks | Changes at full output | With `--enough` 10% below the usual |
|-:|-:|-:|-:|
| 25 | 80 | 50 | 14 |
| 40 | 140 | 127 | 13 |
| 100 | 400 | 383 | 14 |
| 1,000 | 10,000 | 10,764 | 19 |

## Reliefs
    tmp/main examples/charger.txt --relief

```text
Pace: a unit every 19.50 s, set by stations 5, 7
No faster plan exists.
Relief: Tuấn at station 2, Yến at station 8
```

With `--relief`, a free worker becomes the relief for one station, and is named on the last line of its
card. When anyone there steps away, the relief takes their place and does the tasks on the card.

The free workers are taken in the order of the line's file. Each gets the slowest station that has no
relief yet, by the table's Pace column, with ties to the lower number. But **they have to be qualified
for every task on its card,** so above, Tuấn and Yến pass over stations 5 and 7, which solder and test.
No message says that a station was passed over. Nor are reliefs swapped around to cover more stations,
so one with many skills may take the only station that a later one could do. Anyone who gets no station
is still listed as free for other work.

A relief isn't one of the crew. The figures, the table, the list of changes, the saved plan, the
warnings and the exit code are what they'd be without `--relief`, and it works with every other option.

## Warnings
Warnings go to standard error, after the cards or the reason that there's no plan. They change
nothing else, and a run that's refused with exit 2 gives none.

```text
balance: warning: Thanh is marked absent, but not Thành or Thạnh
balance: warning: no task needs "soldr" (An, Chi), "hoa chat" (Bình)
```

The first is given for each absent worker whose name is that of a present one without its accents.
`--absent thanh` means Thanh if there is one, so type `--absent Thành` if it's Thành who is away.

The second lists every skill that a worker has, present or absent, and no task needs. It may be
mistyped, or just be for another product. The plan takes it as it's typed, so An can't solder.

Other slips go unnoticed, such as a skill left out, or Hùng typed for Hưng.

## The line's file
It's UTF-8 text. Rows have `|` between their cells, lists have commas, and a comment is a line that
begins with `#` and a space. Times are in seconds, as 12.5 or 12,5. Invisible characters, such as a
byte order mark or a zero-width space, are ignored here and in a plan's file. Control characters are
refused, and so are marks that change the direction of text.

```text
[line]
product | Đèn pin
shape   | u
benches | 6
walk    | 0.8
cross   | 1.2

[equipment]
# name | benches
Tester | 5

[tasks]
# id | name          | seconds | after | skills | equipment
T1   | Load the case | 3       |       |        |
T2   | Solder        | 18      | T1    | solder |
T3   | Test          | 8       | T2    | test   | Tester
T4   | Pack          | 3.5     | T3    |        |

[workers]
# name | skills
An     |
Bình   | solder
Chi    | solder, test
Dũng   | test
```

| Setting | Meaning |
|-|-|
| `product` | A title. Optional. |
| `shape` | `straight` or `u`. |
| `benches` | How many there are. They're numbered as the product passes them, and on a U the last faces the first. |
| `walk` | The time to walk to the next bench. |
| `cross` | The time to walk to the facing bench. Only a U needs it. |
| `crew` | The most people at one station. It's 2 if it's left out. |

A task with no skills can be done by anyone, and one with several needs them all. **`-` is a skill like
any other,** so for none, leave the cell empty.

List a bench once for each machine that stands at it: `Tester | 5, 5` is two testers side by side, which
lets a slow test be doubled up.

## How a line works
A station is one or more benches, with one worker or more. It may have benches on both arms of a U,
but it never shares a bench, reaches past a colleague or crosses another station's path. For each
unit, a worker does all the station's tasks and walks once around its benches. A station gets
another worker only if one task would hold up the line without them, and they then take units in turn.

## What's proved, checked and tested
**Checked on every run.** It's proved that no plan gets around the check, and that a plan which passes
it keeps these rules. A plan that failed it would stop the program, and not be printed.
- Every task is at exactly one station, and the product meets it after its prerequisites.
- Every station has someone, and no more than a crew. Each of them is present, is at no other station,
  and has the skills for all of its tasks.
- Tasks are at their machines. Stations never share a bench, reach past each other or cross paths.
- A station is doubled up only for a task that is too slow.

A plan made with `--from` goes through the same check, and one more. It's at least as fast as the plan
that you'd get without `--from`, and as the old plan with any substitutes that were found for the absent,
or else it makes as much as `--enough` asks for. Finding the substitutes is only tested. Without them, on
a large line, the other plan can be slow, and **if none is found, any speed passes.** So a plan can fall
short of `--enough` even where a few more changes would reach it. The summary does say that it's short.

**Proved:**
- At the plan's pace, every crew has time for its work and its walking, and no machine falls behind.
  A hundredth of a second faster, some station couldn't keep up.
- A station's walking is exactly the way there and back along the line between its furthest benches,
  plus two crossings if it's on both arms. No round of those benches is shorter.
- The hourly output never asks a crew for more than an hour of work and walking.
- Each name given to `--absent` marks a worker of that name as absent, and nobody of any other name
  is marked. A name may be typed without its accents.
- Every skill that a worker has and no task needs is found, with all who have it, and no other is.
- Every absent worker whose name is a present one's without its accents is found, with all of those
  who are present, and nobody else is.
- The list of changes has every present worker whose benches differ from the old plan's, and every
  task that's new or at another bench, with their true benches before and after. It has nobody and
  nothing else.
- Everyone present who isn't in a crew is either the relief of one station or free, and nobody else is
  either. No station has two reliefs, and a relief has the skills for all of its tasks.
- In the file's order, each free worker gets the slowest station that they can do and that has no
  relief yet, and stays free only if there's none. It's only tested that all the stations are
  considered, and that a tie goes to the lower number.
- Only `--save` writes a file, and only just after checking that the file may be replaced.
- Warnings come after every attempt at a plan, whether or not it ends in cards. Giving them can't
  change the plan or write to standard output.

The proofs take the line and the old plan as they were read, so a misread row isn't caught. They end
with the plan, its figures, its changes and its reliefs, before those are put into words. In between,
it's only tested that the command hands each step the right things, such as the day's absences and the
figure given to `--enough`.

**Only tested:**
- *Reading the file.* Lines are drawn at random, typed out in varied ways, and have to read back the
  same. A note after a row, or an odd line ending, has to be refused or change nothing.
- *That invisible characters change nothing.* They're put anywhere in drawn lines and plans, sound or
  damaged, and each of Unicode's is tried in every gap of one file.
- *Which spellings are the same name,* in the file and after `--absent`, how that list is split,
  and what a name is without its accents. These are tested by examples.
- *The printed cards and summary.* Separate code reads them back for over a thousand drawn lines,
  holds them to the rules and works out every figure again. Small lines go through the whole
  command. A script checks the built program's cards for up to 10,000 tasks and 1,000 people.
- *That what's found is printed as warnings,* in the right words and order, and leaves the exit code
  alone. Separate code works them out for each drawn line that goes through the command, and for 200
  lists of people with like names. A script checks them for 4,000 people.
- *The search, with "No faster plan exists", "None can be faster than" and "no plan exists".* Up to
  5 tasks and 4 people, it has to agree with a brute-force planner on over a thousand lines. Larger
  lines, of up to 60 stations and about 100 people, are built around a hidden plan with crews, machines
  and both arms in use, which it must never rule out. On 300 lines of up to 8 stations, it also has
  to be as fast as that plan. A U has to keep up with the plan for the same benches in a row, apart
  from crossing at its bend. Drawn lines of 10 to 100 people with a jig at each bench, and their rows
  shuffled, have to do as well as leaving everyone their own bench's tasks.
- *A plan's file.* Drawn plans and saved ones have to read back the same. Which files can be replaced is
  tested by examples, and a save is tried against kills, power cuts and a failing disk.
- *That the changes are the fewest.* Over 500 small lines go through the whole command, with and without
  `--enough`, and have to agree with the brute-force planner. So does the search for larger lines, on
  some 50 small ones. The sample is held to the figures above. A hidden plan of up to 40 stations
  has to come back unchanged if it's fast enough.
- *That substitutes are found whenever there's a way.* Hundreds of drawn lines have to agree with trying
  every way. Hidden plans of up to 60 stations, with many people away, must lose no output.
- *The printed changes,* their count and order, the order of tasks at a bench, and the summary's words
  about `--enough`. Separate code works them out from the cards.
- *The printed reliefs, and that `--relief` changes nothing else.* Separate code chooses them from the
  cards that are printed without it, for those of 1,000 drawn lines that have a plan. Over 400 small
  lines go through the whole command with and without it, and have to give the same saved plan,
  warnings and exit code. A script checks the reliefs and the saved plan for 3,000 people.
- *How long it takes.* Scripts allow a minute or two for a few large lines. The tables above were
  measured by hand.
