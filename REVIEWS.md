# Reviews

## 2027-01-07, of commit 6655772

Two bugs were seen. No run overloaded a truck, split an order, lost a branch, panicked or wrongly
called a plan optimal.

### Bugs, worst first

**1. A day with just two sizes of pallet can search for minutes, and still print a truck too many.**

    { echo pallet,weight; seq 201 | sed 's/.*/a&,1050/'; seq 199 | sed 's/.*/b&,400/'; } > day.csv
    truckload day.csv --weight 7500 --bays 12 --time-limit 3m

- Right answer: 39 trucks, which is the lower bound. 17 take 4 heavy pallets and 8 light ones
  (7,400 kg), 21 take 6 and 3 (7,500 kg), and one takes 7 heavy ones. The program accepts that plan
  when it's given as 39 orders.
- What it did: after 3 minutes on 4 cores, and 41 billion steps, it printed `400 pallets in 40 trucks.
  Best so far: the lower bound is 39.`

A smaller day gets the right number of trucks, but isn't settled:

    { echo pallet,weight; seq 49 | sed 's/.*/a&,1050/'; seq 71 | sed 's/.*/b&,500/'; } > day.csv
    truckload day.csv --weight 3500 --bays 6 --time-limit 2m

- Right answer: 29 trucks, optimal. Count a heavy pallet as 2 and a light one as 1. No truck holds more
  than 6, and the day has 169.
- What it did: after 2 minutes and 30 billion steps, it printed `120 pallets in 29 trucks. Best so far:
  the lower bound is 25.`

The last lines are true, and README.md warns that some days take far too long. This is counted because
a few standard pallets are an ordinary day for a distributor, and a short script that counts
truckloads solves such a day exactly in under a second. Of 4,000 random days with two sizes and 60 to
600 pallets, 177 were still open after a second on one thread, and 4 of those had a truck too many.

**2. `--together` only ignores the case of the letters A to Z.**

    printf 'pallet,weight,KÄUFER\na,5,x\n' | truckload - -w 1000 -b 4 --together käufer

- Right answer: a plan with `Order x`, since NOTES.md says that column names ignore case.
- What it did: `line 1: no column is called "käufer"`, and exit code 2. So did `SOCIÉTÉ` for the heading
  `Société`, and `клиент` for `Клиент`.
- Likewise, a list with both `Käufer` and `KÄUFER` should be refused for `--together KÄUFER`, as several
  headings match. It was planned by the second column, with no warning.

### Known gaps that could hurt, for the owner to decide
Each was tried, and none breaks a rule in README.md or NOTES.md.
- **Names that only look alike are two orders.** `Red Lion` with a space and with a no-break space went
  on two trucks, each under `Order Red Lion`, though all 900 kg would fit in one. `Café` with its accent
  written in two ways is two orders too, and a cell with just a zero-width space is an order.
- **Ditto marks can hide a pallet.** In `pallet,weight,note`, the rows `b,900,"` and `c,900,"` are one
  row by CSV's rules. So c was left out, and the plan was called optimal. Neither file names this one,
  and it takes a list that was typed by hand.
- **`--even` can leave the trucks far apart.** For 950, 50, 500, 450, 40 and four of 10 kg, with
  `-w 1000 -b 4`, it printed trucks of 950, 80 and 1,000 kg, since the lightest had no bay left.
- **`--even` can overrun a time limit.** 100,000 pallets of 1 kg with `-w 99999 -b 100000 -t 1s` took 7.5 s.
- **A short time limit may never get further.** With 100,000 pallets in grams and `-t 1s`, each resumed
  run took 5 s and no steps, and still said to run the same command to carry on.
- **Already settled by the owner:** a `positions` column is ignored, so 8 bays of pallets went in a truck
  of 4. A list that's cut in its last number is read as it stands. A file that was put at the `--save`
  path during a run was overwritten and then removed.

### What was tried
- 12,000 random days, with and without `--together` and `--even`, on 1 to 32 threads, with stops and
  resumes. All agreed with separate models of the cut, the evening and their printed text. The number of
  trucks agreed with an exact solver on small days, and with days that were cut from full trucks.
- README.md's harder day, stopped about 120 times by signals and limits, on 1 to 256 threads. Each of six
  searches took just the 161,872,179 steps of one thread.
- Signals sent twice, `timeout`, `nohup`, a closed terminal, two runs at once, and full or closed outputs.
- The saved file cut at every byte, reached by a link, and named as the input or the output. If the save
  after a signal fails, it says so and ends by the signal, as README.md has it, and not with NOTES.md's 1.
- Odd CSV and options, the program piped into itself, the largest numbers, 10,000 more days for speed,
  and up to 200,000 pallets. On 10,000 pallets, `--even` added at most about 0.1 s.

## 2027-01-07, second review, of commit 6e10ac9

The code is as it was for the review above, so its two bugs are still open. Two more were seen. Like its
first, both are ordinary days that take minutes, but neither has just two sizes of pallet. Their last lines
are true. No run overloaded a truck, lost a pallet, panicked or wrongly called a plan optimal.

### Bugs, worst first

**3. With `--together`, an ordinary day's orders can search for minutes, and still print a truck too many.**

    orders() {  # SEED CUSTOMERS MOST_PALLETS LIGHTEST SPAN
      awk -v x=$1 -v c=$2 -v m=$3 -v lo=$4 -v span=$5 '
        function r(n) { x = x * 16807 % 2147483647; return x % n }
        BEGIN { print "pallet,weight,customer"
          for (k = 1; k <= c; k++) for (n = 1 + r(m); n; n--) print "p" ++i "," lo + r(span) ",c" k }'
    }
    orders 79 100 3 400 741 | truckload - -w 3500 -b 6 --together customer -t 3m

That's 100 customers, each with 1 to 3 pallets of 400 to 1,140 kg.
- Right answer: 44 trucks, which is the lower bound. Plain simulated annealing found this plan in 0.06 s,
  and the program accepts it when it's given as 44 orders. Each group is one truck's customers:

      1+100 2+60+74 3+51+75 4+19+42 5+34+76 6+96 7+87 8+16+79 9+21 10+12 11+61 13+78 14+92 15+25+85 17+52
      18+81+93 20+36+56 22+62 23+66 24+54 26+55+82 27+68 28+86 29+48+89 30+40 31+39+41 32+72 33+37+91 35+57
      38+43 44+83 45 46+50 47+94 49+70 53+90 58+84 59+65+69 63+80 64+71 67 73+97+99 77+88 95+98

- What it did: after 3 minutes on 4 cores, and 34 billion steps, it printed `193 pallets in 45 trucks.
  Best so far: the lower bound is 44.`
- Of seeds 1 to 1,000, 29 were still open after 5 s on one thread, and at least 13 of those had a truck too
  many. Of six such days that were given 20 s on 4 cores, only this one stayed open.

A day of light pallets, where only the bays matter, gets the right number of trucks but isn't settled:

    orders 897 60 22 300 301 > day.csv
    truckload day.csv -w 24000 -b 33 --together customer -t 3m

- Right answer: 24 trucks, optimal. The program itself says so in 6 ms, if weights and bays trade places:

      sed '1s/.*/pallet,bays,customer,weight/; 2,$s/$/,1/' day.csv | truckload - -w 33 -b 24000 --together customer

- What it did: after 3 minutes and 18 billion steps, it printed `757 pallets in 24 trucks. Best so far:
  the lower bound is 23.` Seeds 434, 694 and 750 were open after 20 s, and 181 took 76 s.

**4. A day of nearly equal pallets on large trucks can search for minutes, and still print a truck too many.**

    { echo pallet,weight; seq 600 | awk '{ print "p" $1 "," 508 + $1 % 21 }'; } > day.csv
    truckload day.csv -w 24000 -b 66 -t 3m

That's 600 pallets of 508 to 528 kg, on double-deck trailers.
- Right answer: 13 trucks, which is the lower bound. Sort the pallets, deal the 94 lightest in turn to two
  trucks, and the rest in turn to eleven. The heaviest truck then has 23,932 kg.
- What it did: after 3 minutes on 4 cores, and 49 billion steps, it printed `600 pallets in 14 trucks.
  Best so far: the lower bound is 13.` The last truck had 4 pallets. With 400 pallets from 410 kg, it
  likewise printed 8 trucks after 3 minutes, where annealing found 7 in 0.02 s.
- Of 450 such days of 600 pallets, from 300 to 1,198 kg, 27 were open after 0.2 s on one thread, and at least
  2 of those had a truck too many. With 33 bays 14 were open, and with 26 bays 8 were.

### Known gaps that could hurt, for the owner to decide
Each was tried, and none breaks a rule in README.md or NOTES.md.
- **The cut can cost a truck, and the plan is still called optimal.** One order of 500, 600, 500 and 400 kg
  with `-w 1000` gets 3 trucks, where 2 would do. README.md warns of it, but the last line doesn't.
- **A folder that can't be written gives no plan,** even for README.md's first day of six pallets, which is
  searched at once. The complaint doesn't mention `--save`.
- **A run's work is only saved at its end.** Ctrl-\ (SIGQUIT) and SIGXCPU lose it and print no plan, as
  SIGKILL does, and neither file names those two. The last save also fails, with exit code 1, if the threads
  have used up the open files, as with `ulimit -n 256` and 124 or more of them.
- **A spreadsheet's extras can give a wrong plan with no warning.** A `Total` row is loaded as a pallet if it
  fits in a truck, and a row with 4 under `qty` is one pallet. With a third heading, the hand-typed row
  `a,1,050` is a pallet of 1 kg.
- **`--save /dev/null` is refused,** with the advice to remove that file.

### What was tried
- 30,000 days of 5 to 129 pallets, with limits from 1 to 1,000,000,000 and sizes at the edges of the help's
  rules. Each was run as it was, with weights and bays traded, and scaled up and shuffled. Every plan was
  checked, and no run's bound or "Optimal" was beaten by another's plan.
- For speed, about 20,000 days: orders of many sizes, empties among full pallets, wide pallets, roll cages
  and nearly equal pallets. Most of those that stayed open were given to a separate annealer.
- Days of 2,000 and 10,000 pallets, stopped and resumed. All four cores stayed busy.
- Byte-order marks, bare CRs and other line ends, stray quotes, repeated options, and the extremes of
  `--time-limit` and `--max-steps`. Slow pipes, closed input and error streams, and SIGSTOP during a search.
- Saving in a folder that's removed or renamed during the run, under limits on file size, memory and open
  files, and with names that are 255 bytes long, aren't UTF-8 or have control characters.
