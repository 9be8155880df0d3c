# truckload

truckload fits a day's pallets into as few trucks as possible, and prints what goes on each truck.

You tell it how much weight a truck can carry and how many bays it has. A bay is a position on the
truck's floor. Most pallets take one bay, and a large one may take several. All the trucks are alike,
and the plan uses as many as it needs.

## Writing the list
List the pallets in a CSV file, in UTF-8. The first row has the headings, in any order and any case,
and each row after it is one pallet, which has to fit in an empty truck. Other columns, such as notes,
are ignored.

| Heading | What goes under it |
|-|-|
| `pallet` | The pallet's name, which no other pallet may have. |
| `weight` | Its weight in whole kilograms. |
| `bays` | How many bays it takes. If you leave this column out, each pallet takes one. |

## Planning a day
Build the program once, with `stet build -o truckload`. Then write a list and plan it, here for trucks
that carry 1,000 kg in 4 bays:

    $ cat > day.csv <<END
    pallet,weight,bays
    ale,400,1
    stout,400,2
    cola,300,1
    tonic,300,1
    soda,300,1
    water,300,1
    END
    $ ./truckload day.csv --weight 1000 --bays 4
    Truck 1: 1000 of 1000 kg, 4 of 4 bays
       400 kg  2 bays  stout
       300 kg  1 bay   cola
       300 kg  1 bay   tonic

    Truck 2: 1000 of 1000 kg, 3 of 4 bays
       400 kg  1 bay   ale
       300 kg  1 bay   soda
       300 kg  1 bay   water

    6 pallets in 2 trucks. Optimal: it meets the lower bound.

"Optimal" means that no plan has fewer trucks. The lower bound is a number of trucks that the pallets
are sure to need. Most days take a few milliseconds, even with 10,000 pallets, but some need a very
long search. If you stop one, the last line says "Best so far", and a better plan may exist.

The exit code is 0 for an optimal plan, 3 for the best so far, 2 for bad input, and 1 if something
couldn't be written. After a signal, the program ends by that signal.

## Options
`--weight` and `--bays` are required. To read the list from standard input, give `-` as its name.

| Option | What it does |
|-|-|
| `-w`, `--weight KG` | Sets the most that a truck can carry. |
| `-b`, `--bays N` | Sets how many bays a truck has. |
| `--together COLUMN` | Keeps each order on one truck. |
| `--even` | Evens out the trucks' weights. |
| `-t`, `--time-limit TIME` | Stops the search after a time such as `30s` or `5m`. |
| `--max-steps N` | Stops the search after about N steps. |
| `--save PATH` | Keeps an unfinished search there, and not in the working folder. |
| `-j`, `--threads N` | Searches on 1 to 256 threads, and not on one for each core. |
| `--stats` | Reports how the threads shared the work, on standard error. |

### Stopping and carrying on
Ctrl-C, SIGTERM, SIGHUP, `--time-limit` or `--max-steps` stops the search, prints the best plan so far,
and saves the search in a file. Run the same command to carry on, with any number of threads.

### Keeping orders together
`--together customer` says that the column `customer` tells whose order each pallet is in. Rows with
the same text there are one order, wherever they stand. Each order rides on one truck, which it may
share, and its pallets are printed under its name. A pallet whose cell is blank may go anywhere.

An order that doesn't fit in an empty truck is cut into parts, in the list's order. A part takes
pallets until the next would break either limit, and each part then rides as an order does. **Another
cut might save a truck, and moving rows changes the cut.** The lower bound and "Optimal" only speak of
plans that keep every order and each of these parts whole.

### Evening out the weights
`--even` takes the plan that would have been printed, and repeats this move:

1. Find the lightest truck. It can take a pallet from another truck if it has the bays free, and the
   pallet weighs less than the difference between the two trucks.
2. Find the heaviest truck that has such a pallet. If none has, stop.
3. Of those pallets on that truck, move the one that leaves the two trucks closest in weight.

With `--together`, an order or a part only moves whole. The search and its file are the same with or
without `--even`, and "Optimal" only speaks of the number of trucks.

**Pallets are never swapped, and a more even plan may exist.** Evening stops as soon as the lightest
truck can take nothing, such as when its bays are full, whatever room the others have.

## Limits
### In the list
- Weights, bays and limits are whole numbers from 1 to 1,000,000,000.
- **Every row is one pallet.** A `Total` row is a pallet, and a quantity column is ignored. In a row
  that's a cell short, `1,050` is read as 1 kg.
- **The column for bays has to be called `bays`.** A heading such as `positions` is ignored, and each
  pallet then takes one bay. As a safeguard, a list with no `bays` column is refused if any heading has
  `bay` in it, as `Bays needed`, `Loading bay` and `eBay ref` do. Rename that column.
- **Write out ditto marks (`"`),** since two in a column would join rows and hide a pallet. The list is
  refused if any quoted cell below the headings has a line break in it, and begins with a comma or a
  line break, spaces aside, even if it's a real note. Other quoted cells may run over several lines. A
  mark with more text after it, as in `" again`, can still join rows unnoticed, and so can one among
  the headings.
- Headings ignore spaces, invisible characters and case, in every alphabet. So `käufer` finds `KÄUFER`,
  but accents count, `ß` isn't `SS`, and Turkish `İ` and `ı` match only themselves.
- Names are compared exactly, less the spaces around them. So `Crown` and `crown` are two orders, and
  so are names that only look alike, such as when one has a no-break space.

### In time
**Give these kinds of ordinary day a time limit,** such as `--time-limit 30s`, since they can go on
for minutes or more. The rates say how many random days were still open after ten million steps.

| Kind of day | Still open | The best plan so far |
|-|-|-|
| Two sizes of pallet, or a few | 1 in 20 | It nearly always has the fewest trucks. |
| Nearly equal pallets on large trucks | 1 in 25 | It nearly always has the fewest trucks. |
| 100 small orders | 1 in 100 | It may have a truck too many, or now and then several. |
| Up to 250 orders of any size | 1 in 20 | It may have a truck too many, or now and then several. |
| Any of those with thousands of pallets or orders | Far more | It may have many trucks to spare. |

Days can also stay open if orders of light pallets fill the bays, or if there are thousands of pallets
with only two or three to a truck. So did 3 in 10,000 days of 60 to 80 pallets, after 200 million steps.
The search can be far slower on thousands of pallets that differ widely in bays.

A time limit only covers the search, and not reading the list or making and improving the first plan.
Each thread also finishes what it's doing before it stops. So on tens of thousands of pallets of
different sizes, stopping can be slow, and a short time limit may get no further than the run before it.

A time limit doesn't cover `--even` either, which adds under 0.1 s on 10,000 pallets. If trucks hold
thousands of pallets each, or thousands of trucks have only pallets that are too wide to move, 100,000
can take 5 s, and the time grows with the square of their number.

### In saving
- A day that needs a search gets no plan if its file can't be written. `--save` can put that elsewhere.
- Nothing is saved while the search runs. So SIGQUIT, SIGKILL, a second Ctrl-C or a power loss loses
  that run's work, and so does having too few open files for the threads. The file from the run's
  start is still good.

## How it works
Each file in src/ begins by saying what it does. The tests that run the whole command are in
src/main.tests and src/scenes/, and the scripts in test/ run the built program on large days.

1. src/manifest.stet reads the list. With `--together`, src/lots.stet makes each order, part or other
   pallet a *lot*, which the later steps take for one pallet.
2. src/help.stet tries to settle the day without a search. *Swaps* and a *jigsaw* look for a better
   plan, and *prices* try to show that there's none. Only days with up to a few hundred different
   weights, on trucks of up to 100,000 kg, are priced.
3. src/search.stet searches depth first, and drops any branch that can't beat the best plan. The
   threads in src/crew.stet share it. An idle one asks a busy one for an unexplored choice, and replays
   the path to it, which is called a *handoff*. The *exchange* holds the best plan and the branches
   that no thread has.
4. src/even.stet evens the plan if that was asked for, and src/report.stet prints it.

Prices settle this hard day at once. With each weight a thousand times as large, it can't be priced,
and its search of 160 million steps takes a few runs:

    $ awk 'BEGIN { x = 4; print "pallet,weight"; for (i = 0; i < 130; i++) { x = x * 16807 % 2147483647; print "p" i "," 200 + x % 501 } }' > hard.csv
    $ ./truckload hard.csv --weight 1000 --bays 26
    $ sed '2,$s/$/000/' hard.csv > harder.csv
    $ ./truckload harder.csv --weight 1000000 --bays 26 --time-limit 300ms --stats

## What is proved, and what is only tested
`stet prove` checks the claims, and `stet test --scripts` runs the tests. The claims stand beside the
code, src/tree.stet is their model of the search tree, and src/proofs/ has the longer reasons. All that
follows goes by the list and the options as they were read. With `--together`, a plan means one that
keeps the orders and parts whole.

### Checked on every run
- Each pallet is on exactly one truck, and no truck is over either limit. A plan that fails this check
  isn't printed. The check is proved to accept just the plans that keep both rules.
- Prices are only used if no truckload is worth more than a truck.
- A saved search is only resumed if its checksum matches, its plan passes the check, and its branches
  are in the search tree.
- A thread has one branch at a time, and the open branches are only collected once no thread has one.

### Proved
- **The list.** No two pallets have the same name. If no column is found for bays and some heading has
  `bay` in it, the list is refused.
- **The verdict.** A plan is called optimal exactly when it meets the lower bound or the search reports
  no open branch. No plan has fewer trucks than the lower bound, or than the prices ask for. Once the
  options are accepted, the exit code is only 0 after a plan has been printed and called optimal.
- **The search.** Its tree has a plan as good as any, and it never drops a branch with a better plan than
  the best that it knows. The help never makes a plan worse, and leaves every open branch to the search
  unless no plan has fewer trucks than its own.
- **Sharing.** A busy thread only gives away its shallowest unexplored choice, and keeps the rest. A
  handoff is at most 16 bytes, and leads to just that choice. A thread loses no plan in its branch that
  beats the exchange's best, and the parts that it gives away or hands back don't overlap. The exchange
  never loses or repeats a branch, or trades its best plan for a worse one.
- **Saving.** A run begins with the whole tree, or with what's in the saved file. A file that's as it was
  written reads back with the same plan and branches, if they pass the checks above. The program only
  says that the search is saved if the latest save worked, and had the best plan and all the open
  branches. It only removes the file after printing a plan and calling it optimal.
- **Printing.** The text is the checked plan, to the byte. That's the plan that the search or the help
  ended with, evened only if `--even` was given.
- **`--together`.** Orders are cut just as described, and no printed plan splits a part, or an order that
  fits in one truck. Planning by lots misses no plan that keeps those whole.
- **`--even`.** It never changes the number of trucks or the verdict, and never makes the heaviest truck
  heavier or the lightest lighter.

### Where the proofs stop
- **It isn't proved that a whole search misses no better plan,** as "Optimal: every other branch was
  finished or ruled out" says. Each thread's turn and each call to the exchange is proved by itself, and
  no proof adds them up, even for one thread. Tests show that a shared, stopped and resumed search takes
  the steps that one thread would, both in simulation and with real threads and signals.
- The proofs don't say that a run ends, that it never panics, or that a thread which asks for work gets
  any.
- They're about one version of the program. That an older version's file still leads to the same
  branches is tested. If that has to change, raise `tree_version` in src/save.stet.

### Only tested
- The options and the list are read as they were typed, and good lists are accepted. That includes
  matching the headings, the rule for ditto marks, and the complaints and their sequence.
- The plans that the program comes up with pass the check, also once they're evened or their lots are
  unpacked. Their trucks are counted against plain solvers on up to 30 pallets, and on larger days that
  were made to fit.
- The swaps and the jigsaw find plans, the prices are good ones, and the lower bound is as high as its
  formulas allow. At least 98 in 100 sample days of orders are settled.
- Trucks and pallets are printed in the right sequence, under the right orders and part numbers.
- `--even` makes just the moves described, and leaves the exit code and the saved file alone. It isn't
  proved to move anything at all.
- A signal or a limit stops the search, which is then saved, however slow the disk is. A save survives
  kills and power losses, and a damaged file or another day's is refused.
