# graze

`graze` is a command for farmers who move a herd from one paddock, or fenced field, to the next. You
describe your farm in a text file, and it tells you where the herd should graze on each day. The herd
moves only through your gates, always has water, and leaves enough grass for each paddock to regrow.

A paddock's **cover** is the weight of grass that stands on a unit of its area, such as kilograms on a
hectare. Each day the cover rises by what grows, and falls by what the herd eats, spread over the
paddock's area. The **residual** is the cover that you want left for regrowth. A plan is **safe** if it
never grazes a paddock below its residual, and keeps to your water, gates, closures and bookings.

## Planning a small farm
Build the command in this folder with `stet build -o tmp/graze`. Here is a farm with two paddocks, and
a herd that eats 600 kilograms a day:

    $ cat examples/small.farm
    # Areas are in hectares, and grass is in kilograms.
    period 2027-03-01 to 2027-03-05
    appetite 600
    start Home
    gate Home, Ridge

    every paddock
      residual 1500
      growth 20
      water yes

    paddock Home
      area 2
      cover 2100

    paddock Ridge
      area 3
      cover 2200

Give that file to the command, and it prints a plan:

    $ tmp/graze examples/small.farm
    Date        Paddock  Move       Cover before  Cover after  Residual
    2027-03-01  Home     stay               2120         1820      1500
    2027-03-02  Ridge    from Home          2240         2040      1500
    2027-03-03  Ridge    stay               2060         1860      1500
    2027-03-04  Ridge    stay               1880         1680      1500
    2027-03-05  Ridge    stay               1700         1500      1500

    Planned the whole period of 5 days.

Each morning the herd stays, or walks to one paddock and grazes there. "Cover before" includes that
day's growth, and "Cover after" is what the herd leaves. So on the first day Home grows from 2100 to
2120, and the herd's 600 kilograms, spread over 2 hectares, take 300 off that. Among equally long
plans, the planner favors few moves and then short walks, but doesn't promise the best.

If it can't fill the period, it prints the longest safe plan that it found, and says whether grass,
water or access ran out. Here the same farm is planned for all of March, and `-` stands for a farm
that's piped in:

    $ sed 's/03-05/03-31/' examples/small.farm | tmp/graze - | tail -3
    Planned only 6 of 31 days. Grass ran out on 2027-03-07.
    No paddock can feed the herd that day and keep its residual.
    No safe plan is longer.

On a hard farm, the last line may say instead that a longer plan may exist. See
[Limits, time and memory](#limits-time-and-memory) for what to do then.

The exit code is 0 for a whole plan, 1 for a short one, 2 for bad input and 3 if output was lost.
If a pipe's reader leaves early, it's 141.

## Describing a farm
Start from the farm above, or from the larger [examples/spring.farm](examples/spring.farm). Write one
fact on each line. `#` begins a comment, and indentation is optional.

| Line | Meaning |
|-|-|
| `period 2027-03-01 to 2027-03-12` | The days to plan, including both of these |
| `appetite 1200` | The weight that the whole herd eats in a day |
| `start Home` | Where the herd is on the evening before the first day |
| `walk 4` | The most gates that the herd goes through in a morning, from 1 to 1000. Without it, 1 |
| `gate Home, River Flat` | A gate between any two paddocks or lanes, which works both ways |
| `paddock River Flat` | Begins the lines about one paddock |
| `lane Main Race` | Begins the lines about a lane, which the herd walks along but never stays in |
| `every paddock` | Begins the lines that apply to any paddock that doesn't give its own |

Each paddock needs all five of these, from its own lines or from `every paddock`:

| Line | Meaning |
|-|-|
| `area 3.5` | Its area |
| `cover 2900` | The weight of grass on a unit of area, on the evening before the first day |
| `residual 1500` | The cover that has to remain |
| `growth 45` | How much the cover rises in a day |
| `water yes` or `water no` | Whether the herd can drink there |

These two are optional, and go under the heading of the one place that they're about:

| Line | Meaning |
|-|-|
| `closed 2027-03-05 to 2027-03-20` or `closed` | The herd can't enter or stay in this paddock or lane on those days, or on any day |
| `booked 2027-04-10 to 2027-04-12` or `booked 2027-03-05` | The herd has to be in this paddock on those days, or on that day |

Use one unit of weight and one of area throughout, such as kilograms and hectares or pounds and
acres. A figure is from 0 to 1000000000 with at most four decimal places, and an area or an appetite
can't be 0. The arithmetic is exact.

A name can't hold `#`. So on a `paddock`, `lane`, `start` or `gate` line, the first `#` needs a space
or a tab before it, and a space, a tab or the end of the line after it. `paddock Lot #1` is refused,
but `paddock Lot # 1` is a paddock named "Lot", with a comment.

### Growth and water by date
To change growth or water by date, add lines such as `growth 30 from 2027-03-08` and
`water no from 2027-03-06`. Each holds until the next date that's given. A paddock with any growth
line of its own uses none from `every paddock`, and the same goes for water.

A dated `water no` under `every paddock` shuts off the whole farm's water. The file is refused if, on
any day of the period, that line is in force and so is a paddock's own `water yes` with no date or an
earlier one. To settle it, write `water yes from` or `water no from` the shut-off's date under that
paddock. That holds until the paddock's own next date, even if the farm's water comes back sooner.
An undated `water no` under `every paddock` is only a default.

### Lanes, walks and closures
    walk 3
    gate Ridge, Main Race
    gate Main Race, Top Race
    gate Top Race, Top
    lane Main Race
    lane Top Race
      closed 2027-03-05 to 2027-03-20

A file with a lane needs a `walk` line. No two places share a name, and the herd can't start in a
lane. A lane has none of a paddock's five facts, and takes none from `every paddock`.

Under a paddock or a lane, `closed` with two dates closes it on those days, including both. `closed`
alone means every day. A place may have several, which may overlap or lie outside the period. The herd
never enters a closed place or stays in one, but may walk out of one. A closed paddock still needs its
five facts, and keeps growing.

The herd may pass through lanes and paddocks, even dry or bare ones, and eats nothing on the way. The
Move column lists them in order, as in `from Ridge via Main Race, Top Race`. Of the open ways within
the limit, that's the one through the fewest paddocks, and then the fewest gates. If ways still tie,
it's the one whose place is earlier in the file, where they first differ.

In a file with any of these lines, a lack of access reads like this:

    No open way of at most 2 gates leads from Home to a paddock that has both grass and water that day: Hay (closed), Far.

A gate can't be closed or booked. A `closed` or `booked` line straight after a `gate` line is refused,
whatever blank lines, comments or indentation come between. Otherwise, gates may stand among a
paddock's lines. A `closed` or `booked` line straight after `start` belongs to the latest heading, which
needn't be the paddock that the herd starts in.

To shut one way and leave both paddocks open, put a lane in place of `gate Home, Ridge`, and close that:

    walk 2
    gate Home, Crossing
    gate Crossing, Ridge
    lane Crossing
      closed 2027-03-02 to 2027-03-02

That way now has two gates, so `walk` has to be at least 2. The limit is for the whole farm.

### Bookings
    paddock Yard
      booked 2027-03-05
      booked 2027-04-10 to 2027-04-12

Under a paddock, `booked` puts the herd there on that day, or on those days, including both. The
planner saves the paddock's grass and brings the herd near in time. On other days the paddock is used
as usual. A booking closes nothing, so the herd may walk through other paddocks to get there.

A paddock may have several bookings, which may overlap. Days outside the period have no effect. A file
that books two paddocks for the same day of the period is refused, with the earliest such day.

The herd never goes anywhere else on a booked day. So if a booking can't be kept, the plan stops there:

    Planned only 4 of 12 days. Water ran out on 2027-03-05.
    Yard is booked that day, but it's dry.

The report gives everything that the paddock lacks: grass, water, being open or a way there. Among
equally long plans, the planner looks for one where it lacks the fewest, even if that takes more moves.
So a feed, which is one day's grass for the herd, is still saved and the herd brought near, unless that
would cost a day. If the paddock couldn't feed its booked days even with no other grazing, a plan that
stops there says that no safe plan is longer, at any effort.

## What's proved and what's tested
What's proved has been checked by Stet's prover for every possible farm. What's only tested has been
tried on examples. In short, **it's proved that every plan is safe for the farm as it was read, and that
"No safe plan is longer" is true. Most of reading your file, printing the plan, and how good a plan the
search finds, are only tested.** The proofs are about runs that finish, so it isn't proved that the
program never crashes or runs out of memory.

### The plan is safe
These are proved of every plan, for the farm as it was read:
- No paddock is grazed below its residual. One that ends below it has no less than it began with.
- Each paddock's grass is what it began with, plus what has grown, less what the herd has eaten.
- The herd has water on every day of the plan.
- Each walk leads gate by gate from where the herd was, within the limit. The herd never enters or
  stays in a closed place, and never stays in a lane.
- No open way within the limit passes through fewer paddocks, or as few with fewer gates.
- On each booked day of the plan, the herd is in the booked paddock. A short plan may stop before a
  booking, even one that could have been kept.

The search is proved to propose only safe days. Each is still checked against the rules on every run,
and that check is proved to refuse no day that's safe.

Breaking a tie between ways by the file's order is only tested, against a model on 500 grids.

### The verdict is true
These are proved:
- A plan gets exit code 0 only if it fills the period.
- A short plan stops only when the herd can't safely go on, and what ran out is true of that plan, as
  NOTES.md defines it.
- If the report ends with "No safe plan is longer", then none is. That counts every walk that's
  allowed, and only plans that keep the bookings.
- Whether a paddock has grass, has water, is open and has a way there are each judged rightly, and
  apart from the others.
- If a plan stops at a booking, and no part of the search gave up, then no safe plan of that length
  leaves the paddock lacking fewer things. "No safe plan is longer" doesn't tell you that no part gave
  up.

Writing all this out is only tested. That means the table and its covers, lines such as "Planned the
whole period" and "Water ran out", the reasons and names that follow them, and the other exit codes.
For 400 small farms, what's printed is compared with a slow and obvious model.

### Finding a good plan is mostly tested
It's proved that you get the longest plan that any pass of the search found, and that the search is
given a limit in proportion to `--effort`. It's also proved, as Stet counts steps, that the work of
looking ahead for dead ends doesn't grow with the days beyond the plan. That doesn't cover setting grass
aside for bookings.

These are only tested:
- The search finds a long plan, with few moves and short walks. For length, hundreds of small farms
  are compared with a model that tries every route. Farms of up to 225 paddocks and three years, and
  of 100 along lanes that flood, are built around a hidden whole plan. What's printed for them is
  replayed gate by gate, with exact fractions.
- Grass is saved for a booking, and the herd is brought near in time. Some of the large farms have 50
  or 150 days booked. Seven have a booking made dry, and only the water may be blamed.
- The search is often sure that no plan is longer, and always is if the plan stops at a booking which
  its paddock could never feed.
- The search uses the effort that it's given, and a period that ends in 9999 doesn't slow it down.
- A few farms with only gates get the same plans as before there were lanes, closures and bookings.

### Reading the file is mostly tested
Reading the lines is only tested. That means their words, figures, dates, names and comments, which
place each belongs to, putting them together into a farm, and the complaints about them. A slip there
would give a safe plan for the wrong farm. For 20,000 drawn files, the water on each day, or the paddock
and date that are complained of, is compared with a model.

Once the lines have been read, these are proved:
- A paddock's five facts are its own, or else those of `every paddock`. Each day's growth and water
  come from the latest line that isn't dated after it. If any of these is missing, the paddock is
  refused.
- While the farm's water is shut off from a date, a paddock is dry, unless its own line in force is a
  `water yes` of that date or later.
- The check for an unsettled shut-off finds the paddock's earliest, and finds none if there is none.
  That a settled paddock is then accepted is only tested.
- The check for double bookings fails just when two paddocks are booked for one day of the period.
  That the file is then refused is only tested.

## Limits, time and memory
### When the search gives up
The search gives up after a few seconds, and then says that a longer plan may exist. That's likeliest
on a farm with few gates and almost no grass to spare, or with hundreds of paddocks over years.
`--effort 10` allows ten times the work, which can take twenty times as long. Each unit of effort can
need about 15 MB of memory, and the most is 1000.

Bookings make the search harder. With 225 paddocks, three years, little grass to spare and a booking
each week, it missed a whole plan on half of the farms tried, at the default effort.

### A plan that stops at a booking
The booked paddock is sure to lack the fewest things only if the farm can be searched in full. That was
so on every farm tried of up to 7 paddocks and 16 days, but 7 paddocks and 50 days can be too many if
there's no grass to spare. Beyond that, the planner still saves the feed and brings the herd near if it
finds a way within its limit. It did on all 59 farms tried of 225 paddocks and three years where it got
as far as a dry booking. If it gives up, the report is true of the plan that's printed, but may name
more than you need to mend, and doesn't warn of that. A higher `--effort` looks harder.

Getting ready for the booking may use the search's whole limit again, several times. So a run that
stops at a booking often takes twice as long, and can take about five times.

### Large farms
Whatever the effort, the planner lays out every day for every paddock, and makes one pass of the
search. With thousands of paddocks or thousands of years, that alone can take half a minute or more.
Long walks cost more: if the herd can walk between any two paddocks, a year takes a few seconds for
100 of them, and about a minute for 1000.

Many closures cost time, and with long walks they cost memory too, since all the moves are listed
afresh on each day when something closes or opens. These farms had ample grass, and the default effort:

| Farm | Closures | Time | Memory |
|-|-|-:|-:|
| A year on one lane with 12 booked days, 1000 paddocks | None | 26 s | 80 MB |
| The same | Each paddock once, for 11 days | 40 s | 3.7 GB |
| The same, but 300 paddocks | Each paddock once, for 11 days | 3 s | 450 MB |
| The same, but 100 paddocks | Each paddock once, for 11 days | under 1 s | 25 MB |
| Three years on a grid with one gate a day, 300 paddocks | None | under 1 s | 35 MB |
| The same | Each paddock, two days a fortnight | 23 s | 75 MB |
| The same, but 100 paddocks | Each paddock, two days a fortnight | 2 s | 25 MB |

## Changing the program
`stet test --scripts` runs the tests, `stet prove` checks the proofs, and `stet prove --list-claims`
lists what they claim. NOTES.md has the rules that must always hold. The code is in src/:

| Job | Where to start | What it uses |
|-|-|-|
| Reading the file | farm_file.stet | farm_line.stet, schedule.stet and shut_off.stet |
| The grazing rules | plan.stet | walks.stet, and routes.stet for the claims |
| Finding the plan | search.stet | longest.stet for its length, and then readiness.stet for a booking that stops it |
| One pass of the search | sweep.stet | pasture.stet for what's allowed, and ranking.stet for what's preferred |
| Writing the plan out | report.stet | shortage.stet |

The tests that run the whole command are in src/main.tests, and in src/command/ by topic.
