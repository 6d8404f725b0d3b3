# Notes

## Open questions about the spec
- Should a `closed` or `booked` line straight after `start Home` be refused too? It could be meant for
  Home, but it belongs to the latest heading. Only gates were asked for, so it's accepted.
- Should a report warn when the search gave up on leaving a booked paddock lacking less? The ticket
  says that the warning about length is enough, so only README.md gives that limit.

## Rules that must always hold
1. No paddock is ever grazed below its residual.
2. The herd has water wherever it stays, every day.
3. Every walk that's printed can be followed gate by gate from where the herd was, within my limit.
   The herd never enters or stays in a closed place, and never stays in a lane.
4. The covers in a plan add up: each day, cover rises by growth and falls by what the herd eats,
   spread over the paddock's area.
5. A plan never stops while the herd could safely go on for another day, and a short plan says
   truly whether grass, water or access ran out. On a booked day, only the booked paddock counts.
6. I'm told that no safe plan is longer only if none is, counting every walk that's allowed. A safe
   plan keeps my bookings.
7. A mistake or a gap in my farm file is pointed out, and never filled with a guess.
8. After I've shut off the whole farm's water from a date, the herd is never planned into a paddock
   while that lasts, unless the paddock's own line, of that date or later, says that it has water.
9. A file with no `walk`, `lane`, `closed` or `booked` line gets exactly the plan that it got before
   there were such lines, about as fast.
10. The herd is never planned into another paddock on a day that I've booked.
11. A file that was accepted before there were bookings gets exactly the same answer, about as fast,
    unless rule 12 refuses it.
12. A `closed` or `booked` line straight after a gate never gets a plan.
13. A report on a booking gives everything that the paddock lacks, and nothing else.

## Other rules that a user would notice
- Each morning the herd stays, or walks to one paddock through at most `walk` gates. It may pass
  through lanes and through dry or bare paddocks, and may leave a paddock that's closed that day.
- Of the open ways within the limit, the one that's printed passes through the fewest paddocks, then
  the fewest gates, and then the place that's earlier in the file, where they first differ.
- Among equally long plans that stop at a booking, the one that's given leaves that paddock lacking
  the fewest things. Grass, water, being open and a way there count as one each. That never costs a
  day, and it's exact if the farm can be searched in full.
- After that, among equally long plans, few moves are favored, and then short walks. So moves decide
  if a booking can have either its feed or the herd nearby. A walk's length is the number of gates on
  the way that's printed.
- `walk` is written in digits alone, so `walk 4.0` is refused. A lane with no `walk` is a gap in the
  whole file, so that complaint has no line number.
- A day's feed comes from one paddock. So one that can't spare a whole day's feed isn't grazed.
- A day's growth counts toward that day's feed. The residual is compared with the cover at the end
  of the day, and may be met exactly. Negative growth is refused.
- A paddock with any growth line of its own uses none from `every paddock`.
- What ran out is judged over the whole farm, even paddocks that are closed or out of reach, on the
  first day that the plan doesn't fill. It's grass if no paddock can spare a day's feed, water if all
  those that can are dry, and access if some have both but each is closed or has no open way within
  the limit. Lanes never count.
- If that day is booked, what ran out is judged in the same way, but over the booked paddock alone.
  The report then names that paddock. The way there is judged as if that paddock alone were open, and
  a herd that's already there needs none.
- At any effort, "No safe plan is longer" is said of a plan that stops at a booking which its paddock
  couldn't feed even if it were grazed only on its booked days.
- A file isn't refused for a booking that can't be kept, even if the paddock is closed that day too.
- A booking closes nothing, so the herd may pass through other paddocks on its way to the booked one.
- The complaint about a day that's booked twice names every paddock that's booked for it, and has no
  line number. Bookings that clash only outside the period are accepted.
- Any `walk`, `lane` or `closed` line brings the wording "No open way of at most…", even `walk 1` or
  a closure outside the period. The largest limit reads "1000 gates", with no comma.
- The complaint about a farm-wide shut-off is for the first paddock in the file that leaves one
  unsettled. It gives the line of that paddock's heading, and its earliest such shut-off.
- A complaint about an unknown word lists `walk` and `lane` too before any heading, and `closed` and
  `booked` too under a paddock. Under `every paddock`, which takes neither, it lists the five facts.
- The same file and the same `--effort` always give the same plan.
- A paddock may start below its residual. It rests until it can spare a whole day's feed.
- Cover has no ceiling.
- The starting paddock needs no grass or water if the herd can leave it on the first morning.
- Names and the first word of a line ignore case. A name may have spaces, but no comma or `#`.
- Lines end with LF or CR LF. Any other line break within a line, such as a lone CR, a vertical tab
  or a form feed, is refused, even in a comment. A stray CR or form feed at the end of a line counts
  as part of its ending, even just after a `#`.
- Dated lines may come in any order, and may lie outside the period. Two for one date are refused.
- Covers are printed rounded down, to the most decimal places that any cover, residual or growth in
  the period has. So a printed cover is never below the printed residual.
