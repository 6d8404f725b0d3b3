# Reviews

## 2027-01-06, of c541788 (after bookings)
**No bug found.** Three things that could hurt a user are left for the owner to decide.

### For the owner to decide
1. **When a booking can't be kept, the report can blame the wrong thing.** Here only water stands in
   the way, and Ridge could feed the herd until the booking:

       period 2027-03-01 to 2027-03-04
       appetite 100
       start Yard
       gate Yard, Ridge
       every paddock
         area 1
         residual 1500
         growth 0
         water yes
       paddock Ridge
         cover 3000
       paddock Yard
         cover 1800
         water yes
         water no from 2027-03-04
         booked 2027-03-04

   The plan spends three days eating Yard down to its residual, and then says:

       Planned only 3 of 4 days. Grass ran out on 2027-03-04.
       Yard is booked that day, but it can't feed the herd and keep its residual, and it's dry.

   Take out the `water no` line, and the whole period is planned. Closing Yard that day, in place of
   drying it, also gives "Grass ran out". And if a dry booked paddock is two gates off, the herd isn't
   brought near, and the report adds "no gate leads there from Home", though water alone mends it.

   Each report is true of the plan that's printed, and is what NOTES.md defines, so it isn't counted
   as a bug. But a farmer may buy feed that isn't needed, or follow the plan while the trough is being
   mended and find Yard bare on the vet's day. Should grass still be saved, and the herd brought near,
   for a booking that's dry or closed? This goes with the open question in NOTES.md.
2. **Long walks with closures take far more memory than README.md suggests.** It gives only 15 MB for
   each unit of effort. Take a year, 12 booked days, and every paddock on one lane with `walk 2`. With
   1000 paddocks that took 74 MB. With each one closed once for 11 days it took 3.7 GB, and 32 s. With
   300 such paddocks it took 450 MB, and with 100, 23 MB. Are farms that large expected?
3. **A booking can be reported as failing when a plan that keeps it exists.** README.md admits this.
   On four farms of 225 paddocks, three years and 156 booked days, each built around a whole plan, one
   stopped 4 days short with "P180 is booked that day, but no gate leads there from P120". Small farms
   can fall short too: 20 paddocks in a row got 106 days, and 119 with `--effort 6`. Each report said
   that a longer plan may exist. So does one whose bookings plainly add up to more than their paddock
   can feed, where no effort could help. Is that warning enough?

### What was tried
- 6,000 small drawn files with bookings, lanes, closures, shuffled lines and names such as `to` and
  `booked`, against a new model that tries every route. Lengths, ways, covers, shortages, clashes and
  exit codes all agreed.
- 600 farms on one lane, of up to 40 paddocks and a year, with bookings and dry spells. Each plan was
  as long as the longest that an exact matching of days to feeds allows.
- 833 farms with 1 to 25 days of the program's own whole plan booked. All got a whole plan again. 500
  more with bookings at random gave no panic, and none took over 10 s.
- 300 files with no booking, on the builds before and after bookings. The output and the total time
  were the same, and a booking outside the period changed nothing.
- About 60 odd files: malformed and misplaced bookings, odd figures and names, the largest figures,
  the year 9999, and a file that's empty, doubled or cut short. Also a link, a folder, and the program
  piped into itself.
