# Notes

## Open questions about the spec
There are none.

## Rules that must always hold
1. Every pallet is on exactly one truck, and no truck is over its weight limit or its bay limit.
2. A plan is called optimal only if it meets the lower bound, or every branch has been finished or
   ruled out. No plan can use fewer trucks than the lower bound. With `--together`, this speaks of the
   plans that keep rule 7.
3. A donor always gives away its shallowest unexplored choice. The handoff is at most 16 bytes, and
   leads the thread that replays it to exactly that choice. If it would need more, the donor refuses.
4. No branch is lost or searched twice, however the threads share them.
5. An interrupted search saves its best plan and all of its open branches, and can carry on from them.
   Searches that are already saved still resume after a change, and their plans never get worse.
6. A list is never planned if it has no `bays` column and one of its headings has `bay` in it, or if a
   quoted cell below its headings has a line break in it, and begins with a comma or a line break,
   spaces aside. A line break there is LF or CR, and spaces are of any kind.
7. With `--together`, no printed plan, optimal, best so far or evened, splits an order that fits in one
   truck, or a part of one that doesn't.
8. `--even` never changes the number of trucks, the last line or the exit code, and never makes the
   heaviest truck heavier or the lightest lighter.

## Other rules that a user would notice
### The list
- A refused list prints no plan and touches no file, and bad headings refuse it even if it has no
  pallets. Only the first complaint is given, in this sequence:
  1. `--together` is blank, spaces and invisible characters aside, or names `pallet`, `weight` or `bays`.
  2. The list can't be read, or isn't UTF-8.
  3. `pallet`, `weight` or `bays` is repeated among the headings. Ignored columns may be.
  4. `pallet` or `weight` is missing.
  5. There's no `bays`, and a heading has `bay` in it, even if it's the one that `--together` names.
  6. No heading matches `--together`, or several do.
  7. Then for each row in turn: its quoting or its number of cells is wrong; a quote joins rows; the
     pallet's name is blank, has a control character or is repeated; its weight or its bays aren't a
     number in range; it doesn't fit in an empty truck; its order's name has a control character.
- A mark that changes the direction of text counts as a control character.
- Complaint 5 gives the headings' line, and the leftmost such heading as it was written, less the spaces
  around it. Each line break (CR LF is one) or other control character in it is shown as a space.
  Complaint 6 shows a missing name as it was typed, with any control character escaped, such as `\x0a`.
  The one about joined rows gives the line on which the row begins.
- A list that was cut in the middle of its last number is read as it stands.

### The plan
- No bay has a weight limit of its own, and axle loads aren't considered.
- Any of the equally good plans may be printed. With several threads, it can differ from run to run.
- With `--together` or `--even`, trucks are numbered by the earliest rows that they end up with, and
  pallets are in the list's order. With `--together`, that's under each heading: a truck's orders and
  parts come by their own earliest rows, and then "No order". A heading's numbers have no commas.
- In `--even`'s move, a tie between pallets goes to the earliest row, and one between trucks to the truck
  that has the earliest row at that moment. An order or a part counts as one pallet, with its total
  weight and bays and its earliest row.

### The saved search
- Unless `--save` names a file, it's truckload-ID.save. The ID depends only on the limits and on the
  pallets' sizes and sequence, so renaming pallets or orders keeps the search. With `--together`, each
  order, part and other pallet counts as one pallet, in the sequence of their earliest rows.
- The file is written before the search begins, and again when it stops. If that last save fails, the
  plan is still printed, and the exit code is 1. A day that's settled before the search writes no file,
  and `--stats` then shows no steps.
- The file is removed once an optimal plan has been printed. Those of abandoned searches stay. If
  `--save` names a link, the search is saved where that leads, but only the link is removed.
- A file that's damaged, is for other pallets or isn't a saved search is refused, and left as it is.
- A run only reads its file at the start, and replaces or removes whatever is put there after that.
  There's no lock, so two runs may use one file at once. Each saves a whole search, and the later wins.

### Stopping
- `--time-limit` and `--max-steps` are for one run's search. Each thread finishes its replay and its
  batch of up to 4,096 steps before it stops.
- The help before the search is given again in each resumed run. It takes up to about 0.5 s on a usual
  day that it can't settle, or some seconds for 100,000 pallets or more.
- A signal before the search begins ends the program with nothing printed. After one during the search,
  the program waits for the threads, the save and any evening, however long they take.
