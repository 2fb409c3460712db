# Notes

## Open questions
The spec is a brief, so these were decided without the owner.
- **May a station be doubled up when no single task is too slow?** Taken as no. A station gets
  another worker only if one of its tasks, by itself, would hold up the line without them. So people
  can be left spare while a station of several short tasks, tied to one bench, sets the pace.
- **Does "doubles up" mean two at most?** Taken as two, unless the line's file allows more.
- **What is "fixed equipment"?** Taken as machines that stand at numbered benches and can't be moved.
  A machine takes one unit at a time, and its worker stays with it for the whole task.
- **May a worker walk past a colleague, or cross their path?** Taken as no. So a line can have no plan
  even though someone is qualified for every task.
- **Should the output allow for breaks, faults or slower workers?** Taken as no: the hourly output is
  that of a line in full flow, with everyone working at the listed times.
- **Should the cards be in Vietnamese?** Their fixed words are English. Names can be in any language.

## Rules that must always hold
1. Every task is on exactly one station's card.
2. The product never meets a task before its prerequisites.
3. Nobody is given a task that they aren't qualified for.
4. Every station has someone, nobody is at two stations, and nobody who is absent is at any.
5. A task that needs a machine is done at a bench that has one, and stations never share a bench or
   cross each other's paths.
6. The pace is that of the slowest station, with its walking, and the hourly output never promises
   more than any station can make.
7. A station is doubled up only where one task is too slow for fewer people.
