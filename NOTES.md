# Notes

## Open questions
1. Should marks that change the direction of text, such as U+200E and U+202E, be ignored like other
   invisible characters? They've always been refused as control characters, and they can make a row
   look like something it isn't. So for now they still are, as the one exception to rule 18.

## Rules that must always hold
1. Every task is on exactly one station's card.
2. The product never meets a task before its prerequisites.
3. Nobody is given a task that they aren't qualified for, in a crew or as a relief.
4. Every station has someone, nobody is at two stations, and nobody who is absent is at any.
5. A task that needs a machine is done at a bench that has one, and stations never share a bench or
   cross each other's paths.
6. The pace is that of the slowest station, with its walking, and the hourly output never promises
   more than any station can make.
7. A station is doubled up only where one task is too slow for fewer people.
8. A warning never changes the plan, the standard output or the exit code.
9. Every skill that a worker has and no task needs is pointed out, and no other.
10. The leader is always told when an absent worker's name is also that of a present one, without its
    accents.
11. The list of changes is exact: everything on it changed, and nothing else did.
12. Starting from an old plan never costs output, except down to what `--enough` allows.
13. Whatever the old plan says, today's keeps rules 1 to 7.
14. An old plan that still keeps every rule, and is fast enough for rules 12 and 19, comes back
    unchanged.
15. `--save` replaces its file whole or leaves it untouched, and never replaces one that's neither
    empty nor headed `[plan]`.
16. Asking for reliefs never changes the crews, their tasks or the output.
17. Everyone present has exactly one role: in a crew, as the only relief of one station, or free.
18. Invisible characters never change the plan, or whether a file is accepted (but see question 1).
19. If free workers can fill the absent ones' places in the old plan, and the result keeps every rule,
    today's plan makes at least that output, or what `--enough` asks for.

## Other rules
The owner has settled these:
- A station gets another worker only if one of its tasks, by itself, would hold up the line without
  them. So people can be left spare while a station of several short tasks sets the pace. Two people
  at one bench make 120 an hour if its tasks take 31 s and 29 s, but 60 if both take 30 s.
- "Doubles up" means two people at most, unless the line's file allows more.
- "Fixed equipment" is machines that stand at numbered benches and can't be moved. A machine takes
  one unit at a time, and its worker stays with it for the whole task.
- A worker never walks past a colleague, or crosses their path. So a line can have no plan even
  though someone is qualified for every task.
- The hourly output is that of a line in full flow, with everyone working at the listed times. It
  doesn't allow for breaks, faults or slower workers.
- The cards' fixed words are English. Names can be in any language.
- The search's first pass is always finished, even if that takes minutes on a very large line.
- A hard line is searched for about ten seconds, unless `--effort` asks for more. A large line with many
  machines, straight or U, can then get a plan far from the best, or none.
- But with a jig at each bench and no skills, a line of 10 to 100 people has to do as well as leaving
  everyone their own bench's tasks.
- A comment can't follow a row. So that one isn't taken for a skill, a skill can only have `#` before
  a digit: `press #2` is read, and `C#` is refused.
- Nothing is saved if the cards can't be written, since the list of changes would be lost along with
  the old plan. It's still saved if their reader only stops early.
- An empty file given to `--from` is a plan that leaves everything out.
- An old bench with no tasks is still its worker's, so they're listed as a change unless it gets a task.
- With `--relief`, the free workers are taken in the file's order. Each gets the slowest station that
  has no relief yet, by the table's Pace column, with ties to the lower number. They pass over one for
  which they lack a skill, with no message, and reliefs aren't swapped around to cover more stations.
- A relief isn't one of the crew, so they're not in the table or the saved plan, and are "free" in the
  list of changes.

The rest:
- Ids, names and skills are the same whatever their case, the kind or number of spaces between their
  words, and how an accent was typed. So Hòa and Hoà are one name.
- The invisible characters are those that Unicode calls default ignorable. They're dropped from the
  files and from `--absent`, so names are printed and saved without them.
- None may hold a comma or a `|`, and an id or a name can't begin with `#`.
- Lines end with LF or CR LF. A control character other than a tab is refused, even in a comment.
- Every row needs all its cells, even the empty ones. Sections and tasks can come in any order.
- A time has at most two decimals and is at most a day, a task takes more than 0 s, and a line has at
  most 100,000 benches.
- `--absent` can be repeated. A name can be typed without accents if that fits just one worker, but a
  worker with exactly the typed name comes first. An unknown name is refused.
- With an odd number of benches, the extra one is at the bend of the U, on the outward arm.
- A station's walk is twice the distance along the line between its furthest benches, plus two
  crossings if it's on both arms.
- A task is done at one bench, so machines at different benches can't share it.
- The pace is rounded up to a hundredth of a second, and the output down to a tenth of a unit.
- A U is first planned as if it were straight, and its plan is at least as fast as that one would be
  on the U. The exception is where crossing the bend would leave a crew with no task that's too slow.
- Once the pace is found, tasks are moved to cut walking and then to even out the stations, but not
  away from an old plan. Workers that the plan doesn't use are listed as free for other work, unless
  they're reliefs.
- Cards are numbered in the order that the product first reaches them.
- If any task has nobody qualified, there's no plan. All such tasks are listed, with the absent
  workers who could do them.
- Warnings about names come first. They, and the present workers in each, are in the file's order.
- Warnings are given even if the cards can't be written, or their reader stops early, as `head` does.
- Skills that no task needs come in the order that the workers' rows first give them, in their first
  spelling, and each one's workers in the file's order.
- In a plan's file, names need their accents. A worker who is twice in one row counts once.
- A task that's new to a bench comes after those that stay there, unless one of them needs it first.
- Starting from an old plan adds about five seconds of search, unless the line is small or nothing has
  to change. The limit of 4 people for the true fewest counts only those who are present.
- If the search without `--from` gives up, and rule 19 doesn't apply, any plan that's found from the
  old one is fast enough.
- For rule 19, an old bench with no tasks needs no substitute, but its worker doesn't count as free.
- `--enough` takes 300,5 as well as 300.5, and is printed with one decimal, as the output is. A number
  too large to hold, of some 18 digits, is refused.
- For `--save`, a file with only white space is empty, and comments can come before `[plan]`. A
  folder, a device or a file that can't be read is a failed save.
- The cards and the warnings are still given when a save fails.
- The same files and options always give the same plan, on any computer.
