# balance

Divides a product's assembly tasks among the workers who are present, on a straight or U-shaped
line, so that the slowest station is as quick as it can be made. It prints the expected hourly
output and a card for each station.

    stet build
    tmp/main examples/charger.txt --absent hung,lan,tuan

```text
Sạc USB-C 20 W
U-shaped line, 14 of 17 workers present
Absent: Hùng, Lan, Tuấn

Output: 175.6 units an hour
Pace: a unit every 20.50 s, set by station 1
No faster plan exists.
…
STATION 11: Hạnh, Linh
Take units in turn. Each of you does every task on your own unit.
Bench  Task  Seconds  What to do
   15  T22     28.00  Test under load [Load tester]
   16  T23      6.00  Mark the serial number [Laser marker]
Work 34.00 s + walking 1.60 s = 35.60 s each, so a unit every 17.80 s
```

The search stops when it knows that no plan is faster, or else after about five seconds, when it
says how much faster one could be at most. `--effort 10` searches ten times as long. That's worth
doing above some 25 people with scarce skills, where the first answer can be well short of the best.

It exits with 1 if it has no plan, 2 for a mistake in the file or the command, and 3 if it can't
write the output. A file name of `-` reads standard input.

## The line's file
It's UTF-8 text. Rows have `|` between their cells, lists have commas, and a comment is a line that
begins with `#` and a space. Times are in seconds, as 12.5 or 12,5.

```text
[line]
product | Đèn pin
shape   | u
benches | 6
walk    | 0.8
cross   | 1.2

[equipment]
# name | benches
Tester | 5

[tasks]
# id | name          | seconds | after | skills | equipment
T1   | Load the case | 3       |       |        |
T2   | Solder        | 18      | T1    | solder |
T3   | Test          | 8       | T2    | test   | Tester
T4   | Pack          | 3.5     | T3    |        |

[workers]
# name | skills
An     |
Bình   | solder
Chi    | solder, test
Dũng   | test
```

| Setting | Meaning |
|-|-|
| `product` | A title. Optional. |
| `shape` | `straight` or `u`. |
| `benches` | How many there are. They're numbered as the product passes them, and on a U the last faces the first. |
| `walk` | The time to walk to the next bench. |
| `cross` | The time to walk to the facing bench. Only a U needs it. |
| `crew` | The most people at one station. It's 2 if it's left out. |

A task with no skills can be done by anyone, and one with several needs them all. List a bench once
for each machine that stands at it: `Tester | 5, 5` is two testers side by side, which lets a slow
test be doubled up.

## How a line works
A station is one or more benches, with one worker or more. It may have benches on both arms of a U,
but it never shares a bench, reaches past a colleague or crosses another station's path. For each
unit, a worker does all the station's tasks and walks once around its benches. A station gets
another worker only if one task would hold up the line without them, and they then take units in turn.

## What's proved, checked and tested
**Checked on every run,** by a check that it's proved no plan can get around:
- Every task is at exactly one station, and the product meets it after its prerequisites.
- Each worker is present, is at no more than one station, and has the skills for all of its tasks.
- Tasks are at their machines, and stations keep their benches and paths apart.
- A station is doubled up only for a task that is too slow.

**Proved** for every plan:
- The pace is that of the slowest station, and leaves each crew time for its work and its walking.
- A station's walking is at least the way there and back between any two of its benches, and is
  nothing if it has one bench.
- The hourly output never asks a crew for more than an hour of work and walking.

**Only tested:** reading the file and the absent names, the exact walking time, the limit that a
shared machine sets, and the printing of the cards. So is the search, with what it says about faster
plans or there being none. It's compared with a brute-force planner on over a thousand small lines,
and has to find perfect plans that are hidden in larger ones. A script checks the printed cards for
1,000 tasks and 100 people.
