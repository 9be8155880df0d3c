# Notes

## Open questions about the spec
- **What is a bay?** It's taken to be a floor position in a truck. A pallet takes one, or more if its
  row says so. No bay has a weight limit of its own, and axle loads aren't considered.
- **Are the trucks alike?** They're taken to be, with as many to hand as the plan needs.
- **How many bytes is "a few"?** It's taken as at most 16. If the path to a donor's shallowest choice
  needs more, the donor refuses, since it may not give a deeper choice in its place.
- **Does it matter which of the equally good plans is printed?** It's taken not to. A day of more
  than 20 pallets may get another plan than the search alone would find, even on one thread.
- **May a run overwrite what was put in its file while it ran?** It's taken to own the file, which
  it only reads at the start. So it replaces another run's better plan, another day's search or
  anything else that's there by then, and removes the file if it finishes. Locking the file would
  prevent that between runs, but two could then no longer use it at once.
- **How large can a day be?** It's taken to be small enough for the first plan, a replay and a batch
  of steps to be quick, so none of them can be interrupted. They slow down with thousands of different
  sizes. For a million pallets in grams, the search begins after 90 s. With 100,000, a resumed run
  with `--time-limit 1s` spends it all replaying, and never gets further. With 10,000 that differ
  widely in bays, stopping takes under a second on 4 cores, but a minute if they run 256 threads.

## Rules that must always hold
1. Every pallet is on exactly one truck.
2. No truck is over its weight limit or its bay limit.
3. A plan is called optimal only if it meets the lower bound, or every branch has been finished or
   ruled out. No plan can use fewer trucks than the lower bound.
4. A donor always gives away its shallowest unexplored choice.
5. A handoff is at most 16 bytes, and leads the thread that replays it to exactly that choice.
6. No branch is lost or searched twice, however the threads share them.
7. An interrupted search saves its best plan and all of its open branches, and can carry on from them.
8. A list with no `bays` column is never planned if any of its headings has `bay` in it.

## Other rules that a user would notice
- Weights, bays and limits are whole numbers from 1 to 1,000,000,000.
- Column names ignore case, spaces of any kind and invisible characters. Only `pallet`, `weight` and
  `bays` can't be repeated.
- A list that's refused by rule 8 prints no plan and touches no file, even if it has no pallets. That
  complaint comes after those about a list that isn't UTF-8 and about missing or repeated headings,
  and before any about a row.
- It gives the headings' line, and the leftmost such heading as it was written, less the spaces
  around it. Each line break or other control character in it is then shown as a space. CR LF is one
  line break, and a mark that changes the direction of text is a control character, as in a name.
- The whole list is refused if a pallet doesn't fit in an empty truck, or if a name is blank, repeated
  or has a control character. Names are compared exactly, apart from the spaces around them.
- With several threads, which of the equally good plans is printed can differ from run to run.
- A search is saved in the working folder as truckload-ID.save, unless `--save` names a file. The ID
  depends on the limits and on the pallets' sizes and order, so changing those starts a new search.
  Renaming pallets doesn't.
- The file is also written before the search begins, and the search doesn't begin if that fails. None
  is written if the day is settled before the search, and `--stats` then shows no steps.
- The file is removed once an optimal plan has been printed. Those of abandoned searches stay. If
  `--save` names a link, the search is saved where that leads, but only the link is removed.
- A file that's damaged, is for other pallets or isn't a saved search is refused, and left as it is.
- If the last save fails, the plan is still printed, and the exit code is 1.
- After a signal, the program waits for the threads and the save, however long they take.
- Nothing is saved while the search runs, so SIGKILL, a second Ctrl-C or a power loss loses that
  run's work. The file from its start is still good.
- Two runs may use one file at once. Each saves a whole search, and the later save wins.
- `--time-limit` and `--max-steps` are for one run. They don't cover reading the list, making the
  first plan or the help before the search, and each thread finishes its batch of up to 4,096 steps.
- That help is given again in each resumed run, and takes up to about 0.2 s on a usual day, or some
  seconds for 100,000 pallets or more. A signal before the search begins ends the program with
  nothing printed.
