# Notes

## Rules that must always hold
1. No paddock is ever grazed below its residual.
2. The herd has water wherever it stays, every day.
3. Every walk that's printed can be followed gate by gate from where the herd was, within my limit.
   The herd never enters or stays in a closed place, and never stays in a lane.
4. The covers in a plan add up: each day, cover rises by growth and falls by what the herd eats,
   spread over the paddock's area.
5. A plan never stops while the herd could safely go on for another day, and a short plan says
   truly whether grass, water or access ran out. On a booked day, only the booked paddock counts,
   and the report gives everything that it lacks, and nothing else.
6. I'm told that no safe plan is longer only if none is, counting every walk that's allowed. A safe
   plan keeps my bookings.
7. A mistake or a gap in my farm file is pointed out, and never filled with a guess. So a `closed`
   or `booked` line straight after a gate never gets a plan.
8. After I've shut off the whole farm's water from a date, the herd is never planned into a paddock
   while that lasts, unless the paddock's own line, of that date or later, says that it has water.
9. The herd is never planned into another paddock on a day that I've booked.

## Other rules that a user would notice

### Grazing and choosing a plan
- A day's feed comes from one paddock, so one that can't spare a whole day's feed isn't grazed. A
  paddock may start below its residual, and then rests until it can.
- The residual is compared with the cover at the end of the day, and may be met exactly.
- Cover has no ceiling.
- The starting paddock needs no grass or water if the herd can leave it on the first morning.
- If a booking that stops the plan can have either its feed or the herd nearby, but not both, few
  moves decide, and then short walks.
- A walk's length is the number of gates on the way that's printed.
- The same file and the same `--effort` always give the same plan.

### The report
- What ran out is judged over the whole farm, even paddocks that are closed or out of reach, on the
  first day that the plan doesn't fill. It's grass if no paddock can spare a day's feed, water if all
  those that can are dry, and access if some have both but each is closed or has no open way within
  the limit. Lanes never count.
- The way to a booked paddock is judged as if that paddock were open, and a herd that's already there
  needs none.
- Any `walk`, `lane` or `closed` line brings the wording "No open way of at most…", even `walk 1` or
  a closure outside the period. The largest limit reads "1000 gates", with no comma.
- Covers are printed rounded down, to the most decimal places that any cover, residual or growth in
  the period has. So a printed cover is never below the printed residual.

### The farm file
- Names and the first word of a line ignore case. A name may have spaces, but no comma.
- Lines end with LF or CR LF. Any other line break within a line, such as a lone CR, a vertical tab
  or a form feed, is refused, even in a comment. A stray CR or form feed at the end of a line counts
  as part of its ending, even just after a `#`.
- Dated lines may come in any order, and may lie outside the period. Two for one date are refused.
- `walk` is written in digits alone, so `walk 4.0` is refused.
- A file isn't refused for a booking that can't be kept, even if the paddock is closed that day too.
- The complaint about a lane with no `walk` has no line number, since the gap is in the whole file.
- The complaint about a day that's booked twice names every paddock that's booked for it, and has no
  line number.
- The complaint about a farm-wide shut-off is for the first paddock in the file that leaves one
  unsettled. It gives the line of that paddock's heading, and its earliest such shut-off.
- A complaint about an unknown word lists `walk` and `lane` too before any heading, and `closed` and
  `booked` too under a paddock. Under `every paddock`, which takes neither, it lists the five facts.
