# Reviews

## 2027-01-09, after `--relief`
I found two bugs, both in reading the line's file, and none in the plans, the changes or the reliefs.

### Tried
- 3,000 drawn lines of up to 5 tasks and some 180 of 6 or 7, against a brute-force planner of my own,
  and some 200 of up to 45 tasks, held to the rules. Those with a plan were run again with `--from`,
  absences and a spoiled old plan, half of them with `--enough`. Every pace, change and relief agreed.
- 60 lines of 12 to 300 stations built around a known plan, with three people away and three like
  them free. Each took just 3 changes. On the sample, each of the 17 absences takes 6 at most.
- Saving through links, onto the line's file, onto standard output, to a file replaced during the
  search, and from two runs at once. Plans cut short or given twice, the cards piped back in, a full
  or closed output, CR LF, decomposed accents, invisible characters, and the largest times and benches.

### Bugs
**1. A commented-out worker is given a station if an invisible character comes before the `#`.** An
editor that saves "UTF-8 with BOM" puts one at the top of each file, so joining two files is enough:

```sh
printf '[line]\nshape|straight\nbenches|3\nwalk|1\n[tasks]\nT1||10|||\nT2||10|T1||\nT3||10|T2||\n[workers]\nAn|\n' > line.txt
printf '\357\273\277# Lan |\nChi |\n' > roster.txt
cat line.txt roster.txt | tmp/main -
```

- Right: 2 workers and 180.0 units an hour, as without the mark, or else a refusal. NOTES.md says that
  invisible characters make no difference to a name, and that a name can't begin with `#`.
- It printed "3 of 3 workers present" and 360.0 units an hour, and put "# Lan" alone at station 2, with
  exit 0 and no warning. So it promises twice the output, and a station has nobody (rules 4 and 6).
- A zero-width space (U+200B) does the same. The usual comment `# name | skills` becomes a worker
  too, though that one draws a warning about the skill "skills".

**2. A cell with only an invisible character isn't taken as empty.** Text pasted from a web page or a
chat can have these. With the line.txt above:

```sh
z=$(printf '\342\200\213')
sed "s/^T2||10|T1|/&$z/" line.txt | tmp/main -
{ cat line.txt; echo "$z|"; } | tmp/main -
```

- Right: the first gives 120.0 units an hour, since T2's cell looks empty and names no skill, or else
  it's refused by its line number. The second is refused with "the first cell is empty", as `|` is.
- The first exits with 1: "no plan exists: nobody present is qualified for T2, which needs  (no such
  worker is listed)". If one worker's cell has the character too, only they get the task, with no warning.
- The second counts a worker with no name, gives them a station and promises 180.0 units an hour.

### For the owner to decide
These follow README.md and NOTES.md, but could hurt.

1. **Should `--from` try harder when its plan is short of `--enough`?** It only has to match the plan
   that's found without it, and on a large line that can be poor, or missing. Run the script below with
   80, and then `tmp/main line.txt --absent Lan --from usual.txt --enough 180`. It gives "Changes: 0"
   and 94.7 units an hour, says that's short, and leaves Chi free. But Chi has just Lan's skills, and
   that one change makes 180.0. `--effort 10` doesn't help. With 40 or 60 it makes the change.
2. **Is a poor plan, or none, acceptable on a large straight line too?** NOTES.md settles this only
   for a U. Without `--from`, the same straight line gets 62.5 units an hour with 80 stations, and "no
   plan was found" with 100, where 180.0 is possible.
3. **Should reliefs be placed to cover more stations?** (NOTES.md, question 2.) Take T1 of 10 s, then T2
   of 9 s that needs solder, with `crew | 1` and An, Bình (solder), Chi (solder) and Dũng. Chi relieves
   station 1 and Dũng stays free, though Dũng at 1 and Chi at 2 would cover both.
4. **Should the leader be told when the slowest station gets no relief?** (NOTES.md, question 1.) On the
   sample, stations 5 and 7 are passed over for lack of a skill, and nothing says why. The crews can
   cause it, too. Take T1 of 9 s, then T2 of 10 s that needs solder, with `crew | 1` and An (solder),
   Bình (solder), Chi and Dũng. An is put on T1, so nobody is left who can relieve T2.

This writes line.txt and usual.txt for questions 1 and 2, given a number of stations:

```python
import random, sys
r, n = random.Random(1), int(sys.argv[1])
machines, tasks, workers, plan = [], [], [], []
for b in range(1, n + 1):
    skills = [f"s{s}" for s in r.sample(range(20), 4)]
    ids, crew = [], [f"W{b}"] + ["Lan"] * (b == 5)
    for time in [30, 8] if b == 5 else [2, 4, 6, 8]:
        t = len(tasks)
        after = ",".join(f"T{r.randrange(max(0, t - 8), t)}" for _ in range(2) if t)
        need = ",".join(s for s in skills[:2] if r.random() < 0.4)
        machine = f"M{t}" * (r.random() < 0.4)
        if machine: machines.append(f"{machine}|{b},{b}")
        tasks.append(f"T{t}||{time}|{after}|{need}|{machine}")
        ids.append(f"T{t}")
    workers += [f"{w}|{','.join(skills)}" for w in crew + ["Chi"] * (b == 5)]
    plan.append(f"{b}|{','.join(crew)}|{','.join(ids)}")
print(f"[line]\nshape|straight\nbenches|{n}\nwalk|0.8\n[equipment]", *machines,
      "[tasks]", *tasks, "[workers]", *workers, sep="\n", file=open("line.txt", "w"))
print("[plan]", *plan, sep="\n", file=open("usual.txt", "w"))
```

## 2027-01-09, a second look, at the search
I found two bugs: a very slow plan for a small line, and minutes of work on a line that README.md says
takes seconds. No plan was wrongly ruled out. I didn't go over the review above again.

### Tried
- 577 lines of 30 to 1,000 tasks and 2 to 100 people, for time and memory, with prerequisites from none
  to dense, and machines from none to one for every task. None panicked.
- Some 1,100 lines of 5 to 20 people that have a known best plan, to see how near the search gets.
- 1,280 lines of 8 to 18 tasks, each also shuffled, mirrored and given one more worker. No run's "No
  faster plan exists", "None can be faster than" or "no plan exists" was refuted by another's plan.
- Their saved plans came back unchanged. 212 were also run with `--from` after a change to the line: a
  new task, a longer one, a moved machine, or another shape, length or crew. None was slower than
  without `--from`.
- Odd values for the options, circles of prerequisites, UTF-16, CR alone, and a line's file cut short or
  given twice. Each was refused or read sensibly.

### Bugs
**1. A line of ten people gets a fifth of its output, and eight of them are left free.** Each bench
has a jig with three tasks that can be done in any order. Twenty more tasks can be done anywhere. Every
task takes 5 s, and none needs a skill.

```sh
printf '[line]\nshape|straight\nbenches|10\nwalk|0.5\n' > line.txt
echo '[plan]' > usual.txt
for b in $(seq 10); do
  printf '[equipment]\nJig%s|%s\n[workers]\nW%s|\n[tasks]\n' $b $b $b
  for t in A B C; do echo "$t$b||5|||Jig$b"; done
  for t in D E; do echo "$t$b||5|||"; done
  echo "$b|W$b|A$b,B$b,C$b,D$b,E$b" >> usual.txt
done >> line.txt
tmp/main line.txt
```

- Right: 144.0 units an hour, or near it, with one person and five tasks at each bench. That's usual.txt,
  and `--from usual.txt` accepts it with "No faster plan exists". README.md only warns of an answer well
  short of the best above some 25 people, and NOTES.md only on a large U.
- It printed 27.4 units an hour, with W1 at benches 1 to 7, W2 at 8 to 10, and the other eight "Free for
  other work". It does call this only the fastest plan found. `--effort 10` gets 116.1.
- With 8 benches it finds 144.0, with 9 it gets 31.0, and with 12 it gets 22.6.
- `--from usual.txt --absent W4` gives 70.5 as "the fastest plan found", where 116.1 is possible: W3
  takes the jigs at benches 3 and 4, and four of the others take one more task each.
- It's fine if each jig's tasks have a fixed order. But it doesn't take equal times or no prerequisites:
  4 of 939 drawn lines, each with 18 people and a machine for each, got 1.7 to 2.4 times the best pace.

**2. A straight line of 100 people and 1,000 tasks takes six minutes.** About three tasks in ten need
the jig at their bench.

```python
import random, sys
r, n = random.Random(1), int(sys.argv[1])
print(f"[line]\nshape|straight\nbenches|{n}\nwalk|0.5")
for b in range(1, n + 1):
    print(f"[equipment]\nJig{b}|{b}\n[workers]\nW{b}|\n[tasks]")
    for t in range(10 * b - 10, 10 * b):
        after = ",".join(f"T{t - r.randint(1, 6)}" for _ in range(r.randint(0, 2)) if t > 5)
        print(f"T{t}||{r.randint(100, 900) / 100}|{after}||" + f"Jig{b}" * (r.random() < 0.3))
```

- Right: seconds. README.md gives 5 or 6 s for this size, and warns of longer only beyond it, and only
  for the first pass. That isn't what is slow here: a profile shows the search over after 4 s.
- Given 100, the line took 346 s, with nothing printed meanwhile, and 368 s as a U with `cross | 1`.
  Given 70, it took 79 s. Three or four other runs shared the four cores.
- The plan that it then prints is as poor as in bug 1, at 1.1 units an hour.

### For the owner to decide
1. **Should the search's memory have a limit?** It grows with `--effort`, even on a small line, and
   README.md doesn't say so. Take two people, four benches in a row, and 30 tasks with no prerequisites,
   where task i takes 3 + i % 7 seconds. That uses 1.1 GB, or 6.4 GB with the `--effort 10` that README.md
   suggests. On bug 1's line with 12 benches, I stopped `--effort 10` at about 10 GB.
2. **Should `-` in a skills cell be refused, or mean none?** It's read as a skill. If it's typed for "none"
   under both tasks and workers, only those with no real skill get the unskilled tasks, and there's no
   warning. Take T1 (`-`), T2 (`-`) and T3 (solder), of 10 s each, with An (`-`) and two who solder. That
   gives 180.0 units an hour and "No faster plan exists", where empty cells give 360.0.
3. **Should `--save` keep a plan's comments?** `--from usual.txt --save usual.txt` drops those that the
   leader typed there, such as "# An has to sit", even when nothing changes, and doesn't say so.
4. **Should a new order of tasks at a bench be listed?** If the old plan has `T3, T2, T1` at a bench and
   the prerequisites now call for the reverse, the card is put right, but the list says "Changes: 0". That
   follows the ticket, but a leader who trusts it won't hand out the new card.
