# Notes

## Open questions about the spec
- **May the herd walk through a paddock without grazing it?** The spec doesn't say. We take the
  safer reading: the herd goes through at most one gate a day, and grazes where it arrives. So a
  lane with no grass blocks the herd.
- **May a day's feed come from two paddocks?** We say no. So a paddock that can't spare a whole day's
  feed is never grazed, and a herd that's shifted twice a day can't be planned.
- **Does a day's growth count toward that day's feed?** We say that it does. The residual is
  compared with the cover at the end of the day, after growth and eating, and may be met exactly.
- **Can growth be negative?** The spec says that cover rises by growth, so a negative rate is
  refused. Otherwise a paddock that was grazed to its residual could sink below it afterwards.
- **What "ran out", when several things are short at once?** We look at the whole farm on the first
  day that the plan doesn't fill. It's grass if no paddock can spare a day's feed, water if all those
  that can are dry, and access if one has both but no gate joins it to the herd's paddock.
  That counts paddocks that the herd could never use: one that's always dry and has no gate turns
  "grass" into "water". The alternative is to look only at the paddocks in reach.
- **Should a dated line under `every paddock` reach a paddock that has lines of its own?** We say no.
  So a farm-wide `water no from` a date is ignored, with no warning, in any paddock that has its own
  water line. The alternative is to refuse such a file.
- **Should `#` be refused after a name?** It begins a comment there, so `paddock Lot #1` is named
  "Lot", and `gate Home, Lot #2` leads to it with no warning.

## Rules that must always hold
1. No paddock is ever grazed below its residual.
2. The herd has water wherever it stays, every day.
3. The herd moves only through a gate that joins the two paddocks.
4. The covers in a plan add up: each day, cover rises by growth and falls by what the herd eats,
   spread over the paddock's area.
5. A plan never stops while the herd could safely go on for another day, and a short plan says
   truly whether grass, water or access ran out.
6. I'm told that no longer plan exists only if none does.
7. A mistake or a gap in my farm file is pointed out, and never filled with a guess.

## Other rules that a user would notice
- The same file and the same `--effort` always give the same plan.
- A paddock may start below its residual. It rests until it can spare a whole day's feed.
- Cover has no ceiling.
- The starting paddock needs no grass or water if the herd can leave it on the first morning.
- Names and the first word of a line ignore case. A name may have spaces, but no comma or `#`.
- Lines end with LF or CR LF. Any other line break within a line, such as a lone CR, a vertical tab
  or a form feed, is refused, even in a comment.
- Dated lines may come in any order, and may lie outside the period. Two for one date are refused.
- Covers are printed rounded down, to the most decimal places that any cover, residual or growth in
  the period has. So a printed cover is never below the printed residual.
