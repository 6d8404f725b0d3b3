# graze

Plans a herd's daily moves between connected paddocks, so that every paddock keeps enough grass to
regrow and the herd always has water. Build it with `stet build -o tmp/graze`.

    $ tmp/graze examples/spring.farm
    Date        Paddock     Move        Cover before  Cover after  Residual
    2027-03-01  Home        stay                2745         2145      1500
    2027-03-02  Home        stay                2190         1590      1500
    2027-03-03  Ridge       from Home           2735         2335      1500
    2027-03-04  Ridge       stay                2380         1980      1500
    2027-03-05  Ridge       stay                2025         1625      1500
    2027-03-06  Top         from Ridge          2550         2250      1600
    2027-03-07  Top         stay                2275         1975      1600
    2027-03-08  River Flat  from Top            3245         2902      1500
    2027-03-09  River Flat  stay                2932         2589      1500
    2027-03-10  River Flat  stay                2619         2276      1500
    2027-03-11  River Flat  stay                2306         1963      1500
    2027-03-12  River Flat  stay                1993         1650      1500

    Planned the whole period of 12 days.

Each morning the herd stays, or walks to one paddock and grazes there. "Cover before" includes that
day's growth, and "Cover after" is what the herd leaves. Among equally long plans, the planner favors
few moves and then short walks, but doesn't promise the best.

If it can't fill the period, it prints the longest safe plan that it found, and says whether grass,
water or access ran out:

    $ sed 's/03-12/03-31/' examples/spring.farm | tmp/graze - | tail -3
    Planned only 13 of 31 days. Water ran out on 2027-03-14.
    The only paddocks with enough grass are dry that day: Ridge.
    No safe plan is longer.

The search gives up after a few seconds, and then says that a longer plan may exist. That's likeliest
on a farm with few gates and almost no grass to spare, or with hundreds of paddocks over years.
`--effort 10` allows ten times the work, which can take twenty times as long. Each unit of effort can
need about 15 MB of memory, and the most is 1000.

Whatever the effort, the planner lays out every day for every paddock, and makes one pass of the
search. With thousands of paddocks or thousands of years, that alone can take half a minute or more.
Long walks cost more: if the herd can walk between any two paddocks, a year takes a few seconds for
100 of them, and about a minute for 1000.

Many closures cost time, and with long walks they cost memory too, since all the moves are listed
afresh on each day when something closes or opens. These farms had ample grass, and the default effort:

| Farm | Closures | Time | Memory |
|-|-|-:|-:|
| A year on one lane with 12 booked days, 1000 paddocks | None | 26 s | 80 MB |
| The same | Each paddock once, for 11 days | 40 s | 3.7 GB |
| The same, but 300 paddocks | Each paddock once, for 11 days | 3 s | 450 MB |
| The same, but 100 paddocks | Each paddock once, for 11 days | under 1 s | 25 MB |
| Three years on a grid with one gate a day, 300 paddocks | None | under 1 s | 35 MB |
| The same | Each paddock, two days a fortnight | 23 s | 75 MB |
| The same, but 100 paddocks | Each paddock, two days a fortnight | 2 s | 25 MB |

The exit code is 0 for a whole plan, 1 for a short one, 2 for bad input and 3 if output was lost.
If a pipe's reader leaves early, it's 141.

## Describing a farm
Start from [examples/spring.farm](examples/spring.farm). Write one fact on each line. `#` begins a
comment, and indentation is optional.

A name can't hold `#`. So on a `paddock`, `lane`, `start` or `gate` line, the first `#` needs a space
or a tab before it, and a space, a tab or the end of the line after it. `paddock Lot #1` is refused,
but `paddock Lot # 1` is a paddock named "Lot", with a comment.

| Line | Meaning |
|-|-|
| `period 2027-03-01 to 2027-03-12` | The days to plan, including both of these |
| `appetite 1200` | The weight that the whole herd eats in a day |
| `start Home` | Where the herd is on the evening before the first day |
| `walk 4` | The most gates that the herd goes through in a morning, from 1 to 1000. Without it, 1 |
| `gate Home, River Flat` | A gate between any two paddocks or lanes, which works both ways |
| `paddock River Flat` | Begins the lines about one paddock |
| `lane Main Race` | Begins the lines about a lane, which the herd walks along but never stays in |
| `every paddock` | Begins the lines that apply to any paddock that doesn't give its own |

Each paddock needs all five of these, from its own lines or from `every paddock`:

| Line | Meaning |
|-|-|
| `area 3.5` | Its area |
| `cover 2900` | The weight of grass on a unit of area, on the evening before the first day |
| `residual 1500` | The cover that has to remain |
| `growth 45` | How much the cover rises in a day |
| `water yes` or `water no` | Whether the herd can drink there |

To change growth or water by date, add lines such as `growth 30 from 2027-03-08` and
`water no from 2027-03-06`. Each holds until the next date that's given. A paddock with any growth
line of its own uses none from `every paddock`, and the same goes for water.

A dated `water no` under `every paddock` shuts off the whole farm's water. The file is refused if, on
any day of the period, that line is in force and so is a paddock's own `water yes` with no date or an
earlier one. To settle it, write `water yes from` or `water no from` the shut-off's date under that
paddock. That holds until the paddock's own next date, even if the farm's water comes back sooner.
An undated `water no` under `every paddock` is only a default.

Use one unit of weight and one of area throughout, such as kilograms and hectares or pounds and
acres. A figure is from 0 to 1000000000 with at most four decimal places, and an area or an appetite
can't be 0. The arithmetic is exact.

## Lanes, walks and closures
    walk 3
    gate Ridge, Main Race
    gate Main Race, Top Race
    gate Top Race, Top
    lane Main Race
    lane Top Race
      closed 2027-03-05 to 2027-03-20

A file with a lane needs a `walk` line. No two places share a name, and the herd can't start in a
lane. A lane has none of a paddock's five facts, and takes none from `every paddock`.

Under a paddock or a lane, `closed` with two dates closes it on those days, including both. `closed`
alone means every day. A place may have several, which may overlap or lie outside the period. The herd
never enters a closed place or stays in one, but may walk out of one. A closed paddock still needs its
five facts, and keeps growing.

The herd may pass through lanes and paddocks, even dry or bare ones, and eats nothing on the way. The
Move column lists them in order, as in `from Ridge via Main Race, Top Race`. Of the open ways within
the limit, that's the one through the fewest paddocks, and then the fewest gates. If ways still tie,
it's the one whose place is earlier in the file, where they first differ.

In a file with any of these lines, a lack of access reads like this:

    No open way of at most 2 gates leads from Home to a paddock that has both grass and water that day: Hay (closed), Far.

A gate can't be closed or booked. A `closed` or `booked` line straight after a `gate` line is refused,
whatever blank lines, comments or indentation come between. Otherwise, gates may stand among a
paddock's lines. A `closed` or `booked` line straight after `start` belongs to the latest heading.
To shut one way and leave both paddocks open, put a lane in place of `gate Home, Ridge`, and close
that:

    walk 2
    gate Home, Crossing
    gate Crossing, Ridge
    lane Crossing
      closed 2027-03-02 to 2027-03-02

That way now has two gates, so `walk` has to be at least 2. The limit is for the whole farm.

## Bookings
    paddock Yard
      booked 2027-03-05
      booked 2027-04-10 to 2027-04-12

Under a paddock, `booked` puts the herd there on that day, or on those days, including both. The
planner saves the paddock's grass and brings the herd near in time. On other days the paddock is used
as usual. A booking closes nothing, so the herd may walk through other paddocks to get there.

A paddock may have several bookings, which may overlap. Days outside the period have no effect. A file
that books two paddocks for the same day of the period is refused, with the earliest such day.

The herd never goes anywhere else on a booked day. So if a booking can't be kept, the plan stops there:

    Planned only 4 of 12 days. Water ran out on 2027-03-05.
    Yard is booked that day, but it's dry.

The report gives everything that the paddock lacks: grass, water, being open or a way there. Among
equally long plans, you get one where it lacks the fewest, even if that takes more moves. So a feed is
still saved and the herd brought near, unless that would cost a day. If the paddock couldn't feed its
booked days even with no other grazing, a plan that stops there says that no safe plan is longer.

The fewest is exact if the farm can be searched in full. It was on every farm tried of up to 7 paddocks
and 16 days, but 7 paddocks and 50 days can be too many if there's no grass to spare. Beyond that, the
planner still saves the feed and brings the herd near if it finds a way within its limit. It did on all
59 farms tried of 225 paddocks and three years where it got as far as a dry booking. If it gives up,
the report is true of the plan that's printed, but may name more than you need to mend, and doesn't
warn of that. A higher `--effort` looks harder. A run that stops at a booking often takes twice as long
for this, and can take about five times.

Bookings make the search harder. With 225 paddocks, three years, little grass to spare and a booking
each week, it missed a whole plan on half of the farms tried, at the default effort.

## What's proved and what's tested
`stet prove --list-claims` lists the claims. They're about runs that finish: it isn't proved that the
program never crashes or runs out of memory.

**Proved,** of every plan that can be built for the farm as it was read (src/plan.stet):
- No paddock is grazed below its residual. One that ends below it has no less than it began with.
- The herd has water on every day of the plan.
- On each booked day of the plan, the herd is in the booked paddock. A short plan may stop before a
  booking, even one that could have been kept.
- Each walk leads gate by gate from where the herd was, within the limit. The herd never enters or
  stays in a closed place, and never stays in a lane.
- No open way within the limit passes through fewer paddocks, or as few with fewer gates. Breaking a
  further tie by the file's order is only tested.
- Each paddock's grass is what it began with, plus what has grown, less what the herd has eaten.
- A paddock is ruled out for a day only if going there would break one of these rules.
- Whether a paddock has grass, has water, is open and has a way there are each judged rightly, and
  apart from the others. That a booking's report names just those that it lacks is only tested.

**Proved,** of the search (src/search.stet):
- A plan gets exit code 0 only if it fills the period.
- A short plan stops only when the herd can't safely go on, and what ran out is true of that plan, as
  NOTES.md defines it.
- If a plan stops at a booking, and no part of the search gave up at its limit, then no safe plan of
  that length leaves the paddock lacking fewer things. "No safe plan is longer" doesn't tell you that
  no part gave up.
- If the report ends with "No safe plan is longer", then none is. That's among all the plans that
  keep the rules above, so it counts every walk that's allowed, and only plans that keep the bookings.
- You get the longest plan that any pass of the search found. It isn't proved that the search finds a
  long one, or that it's ever sure that none is longer.
- The search proposes only safe days. Each is still checked against the rules on every run.
- The limit that the search is given is in proportion to `--effort`. That it uses it is only tested.
  Getting ready for a booking that stops the plan may use that much again, several times.
- The work of looking ahead for dead ends doesn't grow with the days that lie beyond the plan. That
  doesn't cover setting grass aside for bookings.

**Proved,** of each paddock once its lines have been read (src/farm_file.stet):
- Its area, cover, residual, growth and water are its own, or else those of `every paddock`. Each
  day's growth and water come from the latest line that isn't dated after it. If any of these is
  missing, the paddock is refused.
- While the farm's water is shut off from a date, the paddock is dry, unless its own line in force is
  a `water yes` of that date or later.
- The check for an unsettled shut-off finds the paddock's earliest, and finds none if there is none.
  The complaint, and that a settled paddock is then accepted, are only tested.

**Proved,** of the bookings once they've been read (src/farm_file.stet):
- The check for double bookings fails just when two paddocks are booked for one day of the period.
  That the file is then refused, and the day and the paddocks that are named, are only tested.

**Only tested:**
- Reading the lines themselves: their words, figures, dates, names, comments, gates, `walk`, closures
  and bookings, which place each belongs to, putting them together into a farm, and the complaints
  about them. A slip there would give a safe plan for the wrong farm. For 20,000 drawn files, the
  water on each day, or the paddock and date that are complained of, is compared with a model.
- Writing the plan out: the table and its covers, lines such as "Planned the whole period" and "Water
  ran out", the reasons and names that follow them, and the other exit codes. For 400 small farms,
  what's printed is compared with a model. On 500 grids of paddocks and lanes, so is each way that's
  chosen.
- How long a plan the search finds, how few moves it has and how short its walks are. For length,
  hundreds of small farms are compared with a model that tries every route. Farms of up to 225
  paddocks and three years, and of 100 along lanes that flood, are built around a hidden whole plan.
  What's printed for them is replayed gate by gate, with exact fractions.
- That grass is saved for a booking, and the herd brought near in time. Some of the small farms have
  bookings, and some of the large ones have 50 or 150 days of their hidden plan booked. Seven large
  ones have a booking made dry, and only the water may be blamed.
- That "No safe plan is longer" is always said of a plan that stops at a booking which its paddock
  could never feed.
- That a file with no `walk`, `lane`, `closed` or `booked` line gets the plan that it got before those
  existed.
- That a period which ends in 9999 doesn't slow down the search as a whole.
