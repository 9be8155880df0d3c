# truckload

Fits a day's pallets into as few trucks as possible, within each truck's weight and bay limits. It's
a depth-first branch-and-bound search on all cores. Build it with `stet build -o truckload`.

    $ printf 'pallet,weight,bays\nale,400,1\nstout,400,2\ncola,300,1\ntonic,300,1\nsoda,300,1\nwater,300,1\n' > day.csv
    $ ./truckload day.csv --weight 1000 --bays 4
    Truck 1: 1000 of 1000 kg, 4 of 4 bays
       400 kg  2 bays  stout
       300 kg  1 bay   cola
       300 kg  1 bay   tonic

    Truck 2: 1000 of 1000 kg, 3 of 4 bays
       400 kg  1 bay   ale
       300 kg  1 bay   soda
       300 kg  1 bay   water

    6 pallets in 2 trucks. Optimal: it meets the lower bound.

Weights are whole kilograms. `-` reads standard input, and `--help` lists the options.

If there's a `bays` column, all other columns but `pallet`, `weight` and any that `--together` names
are ignored. If there's none, each pallet takes one bay, but the list is refused if any heading has
the letters `bay` in a row, ignoring case, spaces and invisible characters. So `Bays needed` is
refused, and so are `Loading bay` and `eBay ref`. Rename the column to `bays`, or to something without
`bay` in it. The rule goes no further than those letters: a heading such as `positions` is ignored,
and each pallet then takes one bay, whatever that column says.

Two ditto marks (`"`) in a column would make one quoted cell of all that's between them, and hide a
pallet. So the list is refused if a quoted cell below the headings has a line break in it, and begins
with a comma or a line break, spaces aside. That goes for every column, ignored or not. Write out what
the mark stands for. Other quoted cells may run over several lines. **The rule goes no further than
that:** a mark with more text after it, as in `" again`, can still join rows unnoticed, and so can one
among the headings. A real note that begins with a line break is refused too.

Most days are settled in a few milliseconds, even this hard one, whose tree has 160 million steps:

    $ awk 'BEGIN { x = 4; print "pallet,weight"; for (i = 0; i < 130; i++) { x = x * 16807 % 2147483647; print "p" i "," 200 + x % 501 } }' > hard.csv
    $ ./truckload hard.csv --weight 1000 --bays 26

Some days take far too long to settle. Ctrl-C, SIGTERM, SIGHUP, `--time-limit` or `--max-steps`
stops the search, prints the best plan so far, and saves it with the open branches. Run the same
command to carry on, with any number of `--threads`. With each weight a thousand times as large, the
hard day is too large to price (see below), and takes a few runs:

    $ sed '2,$s/$/000/' hard.csv > harder.csv
    $ ./truckload harder.csv --weight 1000000 --bays 26 --time-limit 300ms --stats

**Give these kinds of ordinary day a time limit,** such as `--time-limit 30s`, since they can still stay
at "Best so far" for minutes or more. The rates are from drawn days, after ten million steps.
- Two sizes of pallet, or a few: about one day in twenty. The plan then nearly always has the fewest
  trucks, but the search can't show it.
- Nearly equal pallets on large trucks: about one in twenty-five, and likewise.
- Orders with `--together`: about one in a hundred for 100 small orders, and one in twenty for a mix of
  days with up to 250 orders of any size. These may have a truck too many, and now and then several.
  Days of light pallets, where the orders fill the bays, can stay open too.
- Any of those with thousands of pallets or orders, far more often, and days of thousands of pallets with
  only two or three to a truck. The largest may have many trucks to spare.

A time limit doesn't cut the first plan short, and a thread finishes its replay or its batch of steps
before it stops. So on tens of thousands of pallets of different sizes, stopping can be slow, and a
short time limit may get no further than the run before it.

The exit code is 0 for an optimal plan, 3 for the best so far, 2 for bad input, and 1 if something
couldn't be written. After a signal, the program ends by that signal.

## Keeping orders together
`--together COLUMN` names the column that says whose order a pallet is in, and each order then rides
on one truck, which it may share.

    $ printf 'pallet,weight,bays,customer\nale,500,1,Crown\nsoda,200,1,\nporter,500,2,Crown\ncola,300,1,Crown\ntonic,100,1,Anchor\nstout,400,1,Anchor\n' > orders.csv
    $ ./truckload orders.csv --weight 1000 --bays 4 --together customer
    Truck 1: 1000 of 1000 kg, 3 of 4 bays
      Order Crown (part 1 of 2): 1000 kg, 3 bays
         500 kg  1 bay   ale
         500 kg  2 bays  porter

    Truck 2: 1000 of 1000 kg, 4 of 4 bays
      Order Crown (part 2 of 2): 300 kg, 1 bay
         300 kg  1 bay   cola
      Order Anchor: 500 kg, 2 bays
         100 kg  1 bay   tonic
         400 kg  1 bay   stout
      No order: 200 kg, 1 bay
         200 kg  1 bay   soda

    6 pallets in 2 trucks. Optimal: it meets the lower bound.

COLUMN is matched as the other headings are, ignoring case in every alphabet, letter for letter. So
`käufer` finds `KÄUFER`, but accents count, and `ß` isn't `SS`. Rows with the same text in that column
are one order, wherever they stand. The text is compared exactly, less the spaces around it, so `Crown`
and `crown` are two orders. A pallet whose cell is blank may go anywhere.

An order that doesn't fit in an empty truck is cut into parts, in the list's order. A part takes
pallets until the next would break either limit, and each part then rides as an order does. **Another
cut might save a truck, and moving rows changes the cut.** The lower bound and "Optimal" only speak of
plans that keep every order and each of these parts whole.

## Evening out the weights
`--even` takes the plan that would have been printed, optimal or best so far, and repeats this move:

1. Find the lightest truck. It can take a pallet from another truck if it has the bays free, and the
   pallet weighs less than the difference between the two trucks.
2. Find the heaviest truck that has such a pallet. If none has, stop.
3. Of that truck's such pallets, move the one that leaves the two trucks closest in weight.

A tie between pallets goes to the earliest row, and one between trucks to the truck that's carrying
the earliest row at that moment. Trucks are then numbered by their earliest rows, and pallets are
printed in the list's order. Without the option, these two trucks would weigh 1,000 and 250 kg:

    $ printf 'pallet,weight\ncola,100\nale,500\ntonic,200\nstout,300\nsoda,150\n' > uneven.csv
    $ ./truckload uneven.csv --weight 1000 --bays 4 --even
    Truck 1: 550 of 1000 kg, 3 of 4 bays
       100 kg  1 bay   cola
       300 kg  1 bay   stout
       150 kg  1 bay   soda

    Truck 2: 700 of 1000 kg, 2 of 4 bays
       500 kg  1 bay   ale
       200 kg  1 bay   tonic

    5 pallets in 2 trucks. Optimal: it meets the lower bound.

**Pallets are never swapped, and a more even plan may exist.** It also stops as soon as the lightest
truck can take nothing, such as when its bays are full, whatever room the others have. "Optimal" only
speaks of the number of trucks. The search is the same with or without the option, and so is its file.

With `--together`, an order or a part only moves whole. It counts as one pallet, with its total weight
and bays and its earliest row, and pallets are still listed under their orders.

On 10,000 pallets the option adds a few milliseconds, and under 0.1 s on the worst days that were tried.
On a usual day of a million it adds under half a second. But if trucks hold thousands of pallets each, or
thousands of trucks have only pallets that are too wide to move, 100,000 can take 5 s, and the time
grows with the square of their number. `--time-limit` doesn't cover it.

## How it works
- **The search** (src/search.stet, src/dock.stet) fills one truck at a time, and each choice loads a
  pallet or passes it over. A branch is dropped if it must waste too much room to beat the best
  plan, or if it closes a truck that could take another pallet or a larger one.
- **Sharing** (src/crew.stet, src/exchange.stet). An idle thread asks a random busy one for work.
  After two refusals it sleeps, with standing requests to its lifelines: the threads 1, 2, 4 and so
  on places after it.
- **A handoff** (src/handoff.stet) is the path to the donor's shallowest unexplored choice, packed
  into at most 16 bytes, and 4 or so as a rule. The receiver replays it from the root.
- **Orders** (src/lots.stet). With `--together`, each order, part and other pallet is a *lot*. The
  search, its help and the saved file take each lot for one pallet, and the plan is unpacked to print it.
- **Evening** (src/even.stet) comes after the search and the save, and before the lots are unpacked.

A day of more than 20 pallets gets some help before the search begins (`prepare` in src/help.stet),
and that usually leaves nothing to search.
- **Swaps** (src/repack.stet) deal the pallets evenly to fewer trucks, and trade them until no truck
  is overweight.
- **Prices** (src/pricing.stet, src/prices.stet) give each weight a worth, such that no truckload is
  worth more than a truck. A branch that leaves too much worth unused is dropped, and that's often
  the whole tree. Only days with up to a few hundred different weights, and trucks of up to
  100,000 kg, are priced.
- **The jigsaw** (src/jigsaw.stet) is for days of up to 128 pallets with almost no room to spare. It
  lists the truckloads that waste little enough, and pieces them together.
- **Stubborn swaps** (src/repack.stet) come last, on a day that's still open. They take away one truck
  at a time, and trade random handfuls of pallets, such as three light ones for a heavy one. On up to
  10,000 pallets, they give up within about half a second.

A distributor's usual day of up to 600 pallets takes under 2 ms and 2.5 MB, most of it to start the
program, and one of 10,000 takes 5 ms and 3.3 MB. test/month.sh times a month of them. Of days with
60 to 80 pallets, about one in a hundred needs the jigsaw and 10 to 100 ms, and 3 in 10,000 were
still open after 200 million steps. A thread takes 30 to 40 million steps a second on such days, and
can be far slower on thousands of pallets that differ widely in bays.

## How sure it is
The claims stand beside the code. src/tree.stet is the plain model of the search tree that they
speak of, and src/proofs/ has the longer reasons. Everything here goes by the list and the options as
they were read. A *route* is a path in that tree, and the *exchange* holds what the threads share: the
best plan, and the branches that no thread has.

**Checked on every run**
- Each pallet is on exactly one truck, and no truck is over either limit. If a plan fails this check,
  the program stops without printing it. The check is proved to accept just the plans that keep both
  rules.
- Prices are only used if no truckload is worth more than a truck.
- A saved search is only resumed if its checksum matches, its plan passes the check, and the tree
  has each of its branches.
- A thread has one branch at a time, and the open branches are only collected once no thread has
  one.

**Proved, of reading the headings**
- If no column is found for bays and some heading has `bay` in it, the list is refused. Ignoring a
  heading's case, spaces and invisible characters is only tested.

**Proved, of `--together`**
- No printed plan splits an order that fits in one truck, or a part of one that doesn't.
- Orders are cut just as the rule above says, and the search is given each lot's exact weight and bays.
- Planning by lots misses no plan that keeps the orders and parts whole, and the printed plan has as many
  trucks as the search's. With this option, "plan" below means one that keeps them whole.

**Proved, of `--even`**, with or without `--together`
- It never changes the number of trucks, and the verdict is the one on the plan before it was evened.
- It never makes the heaviest truck heavier, or the lightest lighter.
- Given two trucks' totals, it can find the pallet that fits and leaves them closest in weight. That it
  then moves that pallet, or evens anything at all, is only tested.

**Proved, of calling a plan optimal**
- No plan can use fewer trucks than the lower bound, or than the prices ask for.
- The search tree has a plan as good as any, though it leaves out most ways to load the trucks.
- A search never drops a branch that has a better plan than the best it knows, whether by weight, by
  bays or by prices. Its prices are always those of its own pallets and trucks.
- The help before the search only settles a day if no plan has fewer trucks than its own. Otherwise it
  leaves every open branch for the search. It never makes a plan worse.
- A plan is called optimal exactly when it meets the lower bound or the search reports no open branch,
  and the last line says which. Once the options are accepted, the exit code is only 0 after such a
  plan has been printed.
- "Optimal: it meets the lower bound" is always true. After a search, "Optimal: every other branch was
  finished or ruled out" is only proved in pieces: see "Where the proofs stop".

**Proved, of sharing the work**
- A donor only ever gives away its shallowest unexplored choice, and keeps all the rest.
- No handoff is longer than 16 bytes, and any route that fits in those can be packed into one. The
  thread that replays a handoff takes over just the choice that was given.
- A thread loses no plan in its branch that beats the exchange's best. When it's done, each such plan
  is in a part that it gave away or handed back. Those parts don't overlap, and have nothing from
  outside the branch.
- The exchange never loses or repeats a branch, and reports as open just those that no thread has
  taken. It never trades its best plan for a worse one.

**Proved, of saving and printing**
- A run begins with the whole tree, or with what's in the saved file. It prints the plan that the
  search ended with, or the one from before the search if none was needed. Only `--even` evens it.
- If the file is as it was written, a saved search reads back with the same plan and open branches,
  so long as the plan keeps the rules and the branches are in the tree.
- It only says that the search is saved if the latest save worked, and had the plan that it printed
  and all the open branches. It only removes the file after a plan has been printed and judged
  optimal.
- The printed text is the checked plan, to the byte: each pallet once, under its truck, with its
  name, weight and bays. No two pallets have the same name.

**Where the proofs stop**
- Each thread's turn and each call to the exchange is proved by itself. No one proof adds them up, even
  for one thread, so it isn't proved that a whole search misses no better plan. That's tested: however
  a search is shared, interrupted and resumed, it has to take the steps that one thread would, both in
  simulated orders and with real threads and signals.
- They don't say that a run ends, that it never panics, or that a thread which asks for work gets
  any.
- They're about one version of the program. That an older file's routes still lead to the same
  places is tested, on two files from the first version and on every route of three small days. If
  that has to change, raise `tree_version` in src/save.stet.

**Only tested**
- That the plans which the search, the swaps and the jigsaw propose pass the check. The number of
  trucks is compared with a solver that tries every placement, on up to 11 pallets, with one that
  tries every truckload, on 21 to 30 pallets of a few kinds, and with days that were cut from full
  trucks.
- That the swaps and the jigsaw find plans, that the prices are good ones, and that the lower bound
  is as high as trying each of its formulas makes it. Fixed sets of days with two sizes of pallet, or
  nearly equal ones, have to get as few trucks as a plain method does, and test/settle.sh has to settle
  98 in 100 days of orders.
- Reading the options and the CSV: that the limits are those that were typed, that every row is read
  and the right columns are found, and that each name stays with its own row's weight, bays and order.
  So are the complaints, their order, that a list which meets the ditto rule is refused, and that good
  lists aren't.
- With `--together`, that a plan passes the check once it's unpacked, the sequence of the trucks and of
  what's on them, that each pallet is under its own order's heading, and the parts' numbers.
- With `--even`, that the moves are just those of the rule, ties included, and stop when it says, that
  the plan then passes the check, and the sequence in which it's printed. It's compared with a plain
  version of the rule. That the exit code and the saved file are as without the option is tested too.
- That a signal or a limit stops the search, and that it's then saved, however slow the disk is.
- That a damaged file or another day's is refused, and that a save survives kills and power losses.
