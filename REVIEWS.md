# Reviews

## 2027-01-06, of c541788 (after bookings)
**No bug found.** Three things that could hurt a user are left for the owner to decide.

### For the owner to decide
1. **When a booking can't be kept, the report can blame the wrong thing.** Here only water stands in
   the way, and Ridge could feed the herd until the booking:

       period 2027-03-01 to 2027-03-04
       appetite 100
       start Yard
       gate Yard, Ridge
       every paddock
         area 1
         residual 1500
         growth 0
         water yes
       paddock Ridge
         cover 3000
       paddock Yard
         cover 1800
         water yes
         water no from 2027-03-04
         booked 2027-03-04

   The plan spends three days eating Yard down to its residual, and then says:

       Planned only 3 of 4 days. Grass ran out on 2027-03-04.
       Yard is booked that day, but it can't feed the herd and keep its residual, and it's dry.

   Take out the `water no` line, and the whole period is planned. Closing Yard that day, in place of
   drying it, also gives "Grass ran out". And if a dry booked paddock is two gates off, the herd isn't
   brought near, and the report adds "no gate leads there from Home", though water alone mends it.

   Each report is true of the plan that's printed, and is what NOTES.md defines, so it isn't counted
   as a bug. But a farmer may buy feed that isn't needed, or follow the plan while the trough is being
   mended and find Yard bare on the vet's day. Should grass still be saved, and the herd brought near,
   for a booking that's dry or closed? This goes with the open question in NOTES.md.
2. **Long walks with closures take far more memory than README.md suggests.** It gives only 15 MB for
   each unit of effort. Take a year, 12 booked days, and every paddock on one lane with `walk 2`. With
   1000 paddocks that took 74 MB. With each one closed once for 11 days it took 3.7 GB, and 32 s. With
   300 such paddocks it took 450 MB, and with 100, 23 MB. Are farms that large expected?
3. **A booking can be reported as failing when a plan that keeps it exists.** README.md admits this.
   On four farms of 225 paddocks, three years and 156 booked days, each built around a whole plan, one
   stopped 4 days short with "P180 is booked that day, but no gate leads there from P120". Small farms
   can fall short too: 20 paddocks in a row got 106 days, and 119 with `--effort 6`. Each report said
   that a longer plan may exist. So does one whose bookings plainly add up to more than their paddock
   can feed, where no effort could help. Is that warning enough?

### What was tried
- 6,000 small drawn files with bookings, lanes, closures, shuffled lines and names such as `to` and
  `booked`, against a new model that tries every route. Lengths, ways, covers, shortages, clashes and
  exit codes all agreed.
- 600 farms on one lane, of up to 40 paddocks and a year, with bookings and dry spells. Each plan was
  as long as the longest that an exact matching of days to feeds allows.
- 833 farms with 1 to 25 days of the program's own whole plan booked. All got a whole plan again. 500
  more with bookings at random gave no panic, and none took over 10 s.
- 300 files with no booking, on the builds before and after bookings. The output and the total time
  were the same, and a booking outside the period changed nothing.
- About 60 odd files: malformed and misplaced bookings, odd figures and names, the largest figures,
  the year 9999, and a file that's empty, doubled or cut short. Also a link, a folder, and the program
  piped into itself.

## 2027-01-06, of a37251b (a second look at the same code)
**One small bug, in the wording of a report.** No plan broke a grazing rule. Two more things are left
for the owner to decide, and the three above are still open.

### Bug
1. **If a booked paddock is closed, the report leaves out that no way leads there either.**

       period 2027-03-01 to 2027-03-04
       appetite 100
       start Home
       walk 2
       gate Home, Race
       gate Race, Yard
       every paddock
         area 1
         cover 3000
         residual 1500
         growth 0
         water yes
       paddock Home
       lane Race
         closed
       paddock Yard
         closed 2027-03-03 to 2027-03-03
         booked 2027-03-03

   *The right answer* says that Yard is closed, and also that no open way of at most 2 gates leads
   there from Home. NOTES.md says that the report "gives everything that it lacks", and opening Yard
   alone doesn't keep the booking.

   *The program* says only:

       Planned only 2 of 4 days. Access ran out on 2027-03-03.
       Yard is booked that day, but it's closed.

   Take out Yard's `closed` line, and the plan stops on the same day, now with "no open way of at most
   2 gates leads there from Home". If Yard is dry in place of closed, both faults are given at once.

   The plan and "Access ran out" are right. src/main.tests and the model in src/model.tests expect
   the shorter wording, so if the owner wants it, it's NOTES.md that should change.

### For the owner to decide
1. **A `closed` line under a gate silently closes a paddock, and the herd is sent through the gate.**

       period 2027-03-01 to 2027-03-03
       appetite 100
       start Home
       every paddock
         area 1
         cover 1600
         residual 1500
         growth 0
         water yes
       paddock Home
       paddock Ridge
       paddock Top

       gate Home, Ridge
         closed 2027-03-02 to 2027-03-02
       gate Ridge, Top

   This gets a whole plan and no warning, with `2027-03-02  Ridge  from Home`: through that gate, on
   that day. The line is taken to close Top, the latest heading. Move the last three lines above
   `every paddock`, and the file is refused with "closed has to be under one paddock or lane". A
   `booked` line there books Top in the same way.

   Indentation is optional and gates may stand among a paddock's lines, so it isn't counted as a bug.
   But a farmer could well try to close a gate like this, and rule 7 says that mistakes are pointed
   out. Should `closed` or `booked` straight after a `gate` line be refused? That would refuse some
   files that are accepted today, against rule 11. If not, README.md could say that gates can't be
   closed.
2. **Many closures are slow even with one gate a day, and README.md doesn't say so.** A grid of 300
   paddocks with ample grass takes 1 s for three years. With each closed for two days a fortnight,
   about 23,000 lines, it takes 17 s. This goes with the question above on how large farms get.

### What was tried
- 2,000 farms of 5 to 20 paddocks, with small paddocks as bottlenecks and up to 8 booked days, each
  built around a hidden whole plan. All got a whole plan.
- 400 farms of 6 to 30 paddocks with bookings. The 28 where the search gave up were run again in
  reverse order, with a shorter period, and with the other paddocks closed in place of the booking.
  Only one did better: 20 paddocks in a row got 159 days, and 167 with closures. That's the gap that
  README.md admits.
- Rules 9 and 11 on tight farms of up to 200 paddocks, some with repeated gates: 300 against the build
  before lanes, and 150 against the build before bookings. The search reached its limit on 73. The
  output was the same, and so was the time.
- 600 tangled farms of 20 to 60 places, with `walk` up to 12 and figures of four decimal places. Each
  of 4,017 ways, with its tie-breaks, and each cover agreed with a separate exact calculation.
- Farms of 100 to 1000 paddocks, built to make the search do work that its limit doesn't count. None
  took over 40 s, which is within what README.md says. A booking and a period that both end in 9999
  took 5 s and 1.6 GB, for 20 paddocks.
- The options, a full or closed output, a closed input, names in other scripts or with invisible
  characters, other spellings of figures, and 500 paddocks booked for one day.
