# Reviews

## 2027-01-07, of commit 6655772

Two bugs were seen. No run overloaded a truck, split an order, lost a branch, panicked or wrongly
called a plan optimal.

### Bugs, worst first

**1. A day with just two sizes of pallet can search for minutes, and still print a truck too many.**

    { echo pallet,weight; seq 201 | sed 's/.*/a&,1050/'; seq 199 | sed 's/.*/b&,400/'; } > day.csv
    truckload day.csv --weight 7500 --bays 12 --time-limit 3m

- Right answer: 39 trucks, which is the lower bound. 17 take 4 heavy pallets and 8 light ones
  (7,400 kg), 21 take 6 and 3 (7,500 kg), and one takes 7 heavy ones. The program accepts that plan
  when it's given as 39 orders.
- What it did: after 3 minutes on 4 cores, and 41 billion steps, it printed `400 pallets in 40 trucks.
  Best so far: the lower bound is 39.`

A smaller day gets the right number of trucks, but isn't settled:

    { echo pallet,weight; seq 49 | sed 's/.*/a&,1050/'; seq 71 | sed 's/.*/b&,500/'; } > day.csv
    truckload day.csv --weight 3500 --bays 6 --time-limit 2m

- Right answer: 29 trucks, optimal. Count a heavy pallet as 2 and a light one as 1. No truck holds more
  than 6, and the day has 169.
- What it did: after 2 minutes and 30 billion steps, it printed `120 pallets in 29 trucks. Best so far:
  the lower bound is 25.`

The last lines are true, and README.md warns that some days take far too long. This is counted because
a few standard pallets are an ordinary day for a distributor, and a short script that counts
truckloads solves such a day exactly in under a second. Of 4,000 random days with two sizes and 60 to
600 pallets, 177 were still open after a second on one thread, and 4 of those had a truck too many.

**2. `--together` only ignores the case of the letters A to Z.**

    printf 'pallet,weight,KÄUFER\na,5,x\n' | truckload - -w 1000 -b 4 --together käufer

- Right answer: a plan with `Order x`, since NOTES.md says that column names ignore case.
- What it did: `line 1: no column is called "käufer"`, and exit code 2. So did `SOCIÉTÉ` for the heading
  `Société`, and `клиент` for `Клиент`.
- Likewise, a list with both `Käufer` and `KÄUFER` should be refused for `--together KÄUFER`, as several
  headings match. It was planned by the second column, with no warning.

### Known gaps that could hurt, for the owner to decide
Each was tried, and none breaks a rule in README.md or NOTES.md.
- **Names that only look alike are two orders.** `Red Lion` with a space and with a no-break space went
  on two trucks, each under `Order Red Lion`, though all 900 kg would fit in one. `Café` with its accent
  written in two ways is two orders too, and a cell with just a zero-width space is an order.
- **Ditto marks can hide a pallet.** In `pallet,weight,note`, the rows `b,900,"` and `c,900,"` are one
  row by CSV's rules. So c was left out, and the plan was called optimal. Neither file names this one,
  and it takes a list that was typed by hand.
- **`--even` can leave the trucks far apart.** For 950, 50, 500, 450, 40 and four of 10 kg, with
  `-w 1000 -b 4`, it printed trucks of 950, 80 and 1,000 kg, since the lightest had no bay left.
- **`--even` can overrun a time limit.** 100,000 pallets of 1 kg with `-w 99999 -b 100000 -t 1s` took 7.5 s.
- **A short time limit may never get further.** With 100,000 pallets in grams and `-t 1s`, each resumed
  run took 5 s and no steps, and still said to run the same command to carry on.
- **Already settled by the owner:** a `positions` column is ignored, so 8 bays of pallets went in a truck
  of 4. A list that's cut in its last number is read as it stands. A file that was put at the `--save`
  path during a run was overwritten and then removed.

### What was tried
- 12,000 random days, with and without `--together` and `--even`, on 1 to 32 threads, with stops and
  resumes. All agreed with separate models of the cut, the evening and their printed text. The number of
  trucks agreed with an exact solver on small days, and with days that were cut from full trucks.
- README.md's harder day, stopped about 120 times by signals and limits, on 1 to 256 threads. Each of six
  searches took just the 161,872,179 steps of one thread.
- Signals sent twice, `timeout`, `nohup`, a closed terminal, two runs at once, and full or closed outputs.
- The saved file cut at every byte, reached by a link, and named as the input or the output. If the save
  after a signal fails, it says so and ends by the signal, as README.md has it, and not with NOTES.md's 1.
- Odd CSV and options, the program piped into itself, the largest numbers, 10,000 more days for speed,
  and up to 200,000 pallets. On 10,000 pallets, `--even` added at most about 0.1 s.
