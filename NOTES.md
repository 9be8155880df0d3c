# Notes

## Open questions about the spec
There are none.

## Rules that must always hold
1. Every pallet is on exactly one truck.
2. No truck is over its weight limit or its bay limit.
3. A plan is called optimal only if it meets the lower bound, or every branch has been finished or
   ruled out. No plan can use fewer trucks than the lower bound. With `--together`, this speaks of the
   plans that keep rule 9.
4. A donor always gives away its shallowest unexplored choice.
5. A handoff is at most 16 bytes, and leads the thread that replays it to exactly that choice.
6. No branch is lost or searched twice, however the threads share them.
7. An interrupted search saves its best plan and all of its open branches, and can carry on from them.
   Searches that are already saved still resume after a change, and their plans never get worse.
8. A list with no `bays` column is never planned if any of its headings has `bay` in it.
9. With `--together`, no printed plan, optimal or best so far, splits an order that fits in one truck,
   or a part of one that doesn't. That holds with `--even` too.
10. `--even` never changes the number of trucks, the last line or the exit code.
11. `--even` never makes the heaviest truck heavier, or the lightest lighter.
12. A list is never planned if a quoted cell below its headings has a line break in it, and begins with
    a comma or a line break, spaces aside.

## Other rules that a user would notice
- A bay is a floor position in a truck. No bay has a weight limit of its own, and axle loads aren't
  considered.
- The trucks of one run are alike, and there are as many as the plan needs.
- Weights, bays and limits are whole numbers from 1 to 1,000,000,000.
- Column names ignore case in every alphabet, spaces of any kind and invisible characters. Only
  `pallet`, `weight`, `bays` and the column that `--together` names can't be repeated.
- In headings, Turkish `İ` and `ı` match only themselves, so `--together müşteri` doesn't find `MÜŞTERİ`.
- A list that's refused by rule 8 prints no plan and touches no file, even if it has no pallets. That
  complaint comes after those about a list that isn't UTF-8 and about missing or repeated headings,
  and before any about a row.
- It gives the headings' line, and the leftmost such heading as it was written, less the spaces
  around it. Each line break or other control character in it is then shown as a space. CR LF is one
  line break, and a mark that changes the direction of text is a control character, as in a name.
- A list that's refused by rule 12 prints no plan and touches no file. The complaint gives the line on
  which the row begins. It comes after those about that row's quoting or number of cells, and before
  those about its names and numbers. A line break there is LF or CR, and spaces are of any kind.
- The whole list is refused if a pallet doesn't fit in an empty truck, or if a name is blank, repeated
  or has a control character. Names are compared exactly, apart from the spaces around them.
- `--together` can't be blank or name `pallet`, `weight` or `bays`. That's refused before the list is
  opened, and a name with only spaces and invisible characters is blank.
- A list is refused if no heading matches `--together`, or several do, even if it has no pallets.
  That comes after the other complaints about headings. So rule 8 refuses `--together "Loading bay"`
  if there's no `bays` column. The complaint shows the name as it was typed, but with any control
  character escaped, such as `\x0a`.
- Orders' names are compared as pallets' are, and a blank one is no order. One with a control
  character is refused, after its row's other complaints.
- An order that doesn't fit in an empty truck is cut in the list's order. A part takes pallets until
  the next would break either limit, and that one begins the next part.
- With `--together`, trucks are numbered by their earliest rows. A truck's orders and parts come by
  their own earliest rows, and then "No order". Pallets are in the list's order under each heading,
  and a heading's numbers have no commas, like a truck's.
- `--even` repeats one move on the plan that would have been printed. The lightest truck can take a
  pallet if it has the bays free, and the pallet weighs less than the difference between the two
  trucks. The heaviest truck with such a pallet gives the one that leaves the two closest in weight.
  Ties go to the earliest row, or the truck that has it then. It stops once the lightest can take none.
- With `--even`, trucks are numbered by the earliest rows that they end up with, and pallets are in the
  list's order. With `--together` too, they're still listed under their orders.
- The plan that's saved is never the evened one, so a search resumes with or without `--even`. Evening
  comes after the search and the save, and no limit or first signal during the search cuts it short.
- A list that was cut in the middle of its last number is read as it stands.
- Any of the equally good plans may be printed. With several threads, it can differ from run to run.
- A donor refuses if the path to its shallowest choice needs more than 16 bytes.
- A search is saved in the working folder as truckload-ID.save, unless `--save` names a file. The ID
  depends on the limits and on the pallets' sizes and order, so changing those starts a new search.
  Renaming pallets doesn't.
- With `--together`, each order, part and other pallet counts as one pallet for that ID, in the
  sequence of their earliest rows. Renaming an order keeps the search. Any list that comes to the same
  sizes in the same sequence shares it, with or without the option.
- The file is also written before the search begins, and the search doesn't begin if that fails. None
  is written if the day is settled before the search, and `--stats` then shows no steps.
- The file is removed once an optimal plan has been printed. Those of abandoned searches stay. If
  `--save` names a link, the search is saved where that leads, but only the link is removed.
- A file that's damaged, is for other pallets or isn't a saved search is refused, and left as it is.
- If the last save fails, the plan is still printed, and the exit code is 1.
- After a signal, the program waits for the threads and the save, however long they take.
- Nothing is saved while the search runs, so SIGKILL, a second Ctrl-C or a power loss loses that
  run's work. The file from its start is still good.
- A run owns its file while it runs, and only reads it at the start. It replaces or removes whatever
  is put there after that. There's no lock, so two runs may use one file at once. Each saves a whole
  search, and the later save wins.
- `--time-limit` and `--max-steps` are for one run. They don't cover reading the list, making the
  first plan or the help before the search, and each thread finishes its replay and its batch of up
  to 4,096 steps.
- That help is given again in each resumed run, and takes up to about 0.5 s on a usual day that it
  can't settle, or some seconds for 100,000 pallets or more. A signal before the search begins ends the
  program with nothing printed.
