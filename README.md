# truckload

Fits a day's pallets into as few trucks as possible, within each truck's weight and bay limits. It's
a depth-first branch-and-bound search on all cores. Build it with `stet build -o truckload`.

    $ printf 'pallet,weight,bays\nale,400,1\nstout,400,2\ncola,300,1\ntonic,300,1\nsoda,300,1\nwater,300,1\n' > day.csv
    $ ./truckload day.csv --weight 1000 --bays 4
    Truck 1: 1000 of 1000 kg, 4 of 4 bays
       400 kg  2 bays  stout
       300 kg  1 bay   cola
       300 kg  1 bay   tonic

    Truck 2: 1000 of 1000 kg, 3 of 4 bays
       400 kg  1 bay   ale
       300 kg  1 bay   soda
       300 kg  1 bay   water

    6 pallets in 2 trucks. Optimal: it meets the lower bound.

Weights are whole kilograms. Without a `bays` column, each pallet takes one bay. `-` reads standard
input, and `--help` lists the options.

Some days take far too long to settle. Ctrl-C, SIGTERM, SIGHUP, `--time-limit` or `--max-steps`
stops the search, prints the best plan so far, and saves it with the open branches. Run the same
command to carry on, with any number of `--threads`. This one takes a few runs:

    $ awk 'BEGIN { x = 4; print "pallet,weight"; for (i = 0; i < 130; i++) { x = x * 16807 % 2147483647; print "p" i "," 200 + x % 501 } }' > hard.csv
    $ ./truckload hard.csv --weight 1000 --bays 26 --time-limit 300ms --stats

The exit code is 0 for an optimal plan, 3 for the best so far, 2 for bad input, and 1 if something
couldn't be written. After a signal, the program ends by that signal.

## How it works
- **The search** (src/search.stet, src/dock.stet) fills one truck at a time, and each choice loads a
  pallet or passes it over. A branch is dropped if it must waste too much room to beat the best
  plan, or if it closes a truck that could take another pallet or a larger one.
- **Sharing** (src/crew.stet, src/exchange.stet). An idle thread asks a random busy one for work.
  After two refusals it sleeps, with standing requests to its lifelines: the threads 1, 2, 4 and so
  on places after it.
- **A handoff** (src/handoff.stet) is the path to the donor's shallowest unexplored choice, packed
  into at most 16 bytes, and 4 or so as a rule. The receiver replays it from the root.

A thread takes about 40 million steps a second, and four threads finish hard.csv in 1.1 s where one
takes 4. A day of 10,000 one-bay pallets, 26 to a truck, gets an optimal plan in 0.3 s. The hard
days are those with only three or so pallets to a truck. With a few hundred of those, the search may
never improve on its first plan, which can be some 15% above the lower bound.

## How sure it is
**Checked on every run.** Each pallet is on exactly one truck, and no truck is over either limit. A
plan that fails this check is never printed. The check is proved to accept just the plans that keep
both rules.

**Proved**
- No plan can use fewer trucks than the lower bound.
- A plan is judged optimal exactly when it meets that bound or the search reports no open branch.
- The exchange between the threads keeps a true count of the branches. Only a donation adds one,
  only a thread that says it has finished removes one, and as many as are left are reported as open.
  It never trades its best plan for a worse one.
- No handoff is longer than 16 bytes.
- A saved search is only removed after a plan has been printed and judged optimal.

**Only tested**
- That the search never drops a branch that it needs. It's compared with a solver that tries every
  placement, on up to 11 pallets.
- That a donor gives its shallowest unexplored choice, and that a handoff leads to just that choice.
- That no branch is lost or repeated. However a search is shared, interrupted and resumed, it has to
  take the steps that one thread would, both in simulated orders and with real threads and signals.
- Reading the CSV, printing the plan, and the saved file, also under kills and power losses.
