# graze

Plans a herd's daily moves between connected paddocks, so that every paddock keeps enough grass to
regrow and the herd always has water. Build it with `stet build -o tmp/graze`.

    $ tmp/graze examples/spring.farm
    Date        Paddock     Move        Cover before  Cover after  Residual
    2027-03-01  Home        stay                2745         2145      1500
    2027-03-02  Home        stay                2190         1590      1500
    2027-03-03  Ridge       from Home           2735         2335      1500
    2027-03-04  Ridge       stay                2380         1980      1500
    2027-03-05  Ridge       stay                2025         1625      1500
    2027-03-06  Top         from Ridge          2550         2250      1600
    2027-03-07  Top         stay                2275         1975      1600
    2027-03-08  River Flat  from Top            3245         2902      1500
    2027-03-09  River Flat  stay                2932         2589      1500
    2027-03-10  River Flat  stay                2619         2276      1500
    2027-03-11  River Flat  stay                2306         1963      1500
    2027-03-12  River Flat  stay                1993         1650      1500

    Planned the whole period of 12 days.

Each morning the herd stays, or goes through one gate. "Cover before" includes that day's growth, and
"Cover after" is what the herd leaves. Among safe plans, the planner favors those with few moves.

If it can't fill the period, it prints the longest safe plan that it found, and says whether grass,
water or access ran out:

    $ sed 's/03-12/03-31/' examples/spring.farm | tmp/graze - | tail -3
    Planned only 13 of 31 days. Water ran out on 2027-03-14.
    The only paddocks with enough grass are dry that day: Ridge.
    No safe plan is longer.

The search gives up after a few seconds, and then says that a longer plan may exist. That's likeliest
on a farm with few gates and almost no grass to spare. `--effort 10` searches about ten times as long.

The exit code is 0 for a whole plan, 1 for a short one, 2 for bad input and 3 if output was lost.

## Describing a farm
Start from [examples/spring.farm](examples/spring.farm). Write one fact on each line. `#` begins a
comment, and indentation is optional.

| Line | Meaning |
|-|-|
| `period 2027-03-01 to 2027-03-12` | The days to plan, including both of these |
| `appetite 1200` | The weight that the whole herd eats in a day |
| `start Home` | Where the herd is on the evening before the first day |
| `gate Home, River Flat` | A gate, which works both ways |
| `paddock River Flat` | Begins the lines about one paddock |
| `every paddock` | Begins the lines that apply to any paddock that doesn't give its own |

Each paddock needs all five of these, from its own lines or from `every paddock`:

| Line | Meaning |
|-|-|
| `area 3.5` | Its area |
| `cover 2900` | The weight of grass on a unit of area, on the evening before the first day |
| `residual 1500` | The cover that has to remain |
| `growth 45` | How much the cover rises in a day |
| `water yes` or `water no` | Whether the herd can drink there |

To change growth or water by date, add lines such as `growth 30 from 2027-03-08` and
`water no from 2027-03-06`. Each holds until the next date that's given. A paddock with any growth
line of its own uses none from `every paddock`, and the same goes for water.

Use one unit of weight and one of area throughout, such as kilograms and hectares or pounds and
acres. A figure is from 0 to 1000000000 with at most four decimal places, and an area or an appetite
can't be 0. The arithmetic is exact.

## What's proved and what's tested
**Proved,** of every plan that can be built for the farm as it was read (src/plan.stet):
- No paddock is grazed below its residual. One that ends below it has no less than it began with.
- The herd has water every day, and moves only through gates, at most one a day.
- Each paddock's grass is what it began with, plus what has grown, less what the herd has eaten.
- A day is refused only if it would break one of those rules.
- A plan is called whole only if it fills the period. Otherwise the herd can't safely go on from its
  last day, and the shortage that's chosen is the true one, as NOTES.md defines them.

**Checked on every run:** the search itself isn't proved. Its route is put through the proved rules
a day at a time. If it were unsafe, or stopped early, the program would crash and print no plan.

**Only tested:** reading the farm file, printing the plan, how long a plan the search finds, and the
words "No safe plan is longer". Hundreds of small farms are compared with a model that tries every
route. Farms of up to 225 paddocks and three years are built around a hidden whole plan, and what's
printed for them is replayed with exact fractions.
