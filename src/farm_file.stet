// Puts a farm together from the lines of the farmer's file. README.md describes the format.
import time
import unicode
import ./farm { Amount, Booking, Closure, Farm, Gate, Paddock, PositiveAmount, Span, WalkLimit }
import ./farm_line { Line, Mistake }
import ./schedule { Schedule, are_consecutive }
import ./shut_off { heeded_if_not_overridden, heeds_shut_offs, overridden_shut_off }

// What has been said so far about one paddock, or about every paddock.
data Facts {
  area: PositiveAmount? = none,
  cover: Amount? = none,
  residual: Amount? = none,
  growth: Schedule<Amount> = Schedule {},
  water: Schedule<Bool> = Schedule {},
}

// The lines about one paddock or lane. `rank` is how many of the same kind come before it.
data Section {
  heading: Line,
  rank: Size,
  facts: Facts = Facts {},
  closures: List<Span?> = [],
  bookings: List<Span> = [],
}

fn Section.is_lane(self) -> Bool { @heading.keyword == "lane" }

// What has been said so far in the whole file. The lines that name places are kept until the end,
// so that they can come before those places.
data Draft {
  dates: List<time.Date>? = none,
  appetite: PositiveAmount? = none,
  start: Line? = none,
  walk: WalkLimit? = none,
  gates: List<Line> = [],
  is_after_gate: Bool = false,  // whether the latest line is a gate
  defaults: Facts = Facts {},
  is_in_defaults: Bool = false,  // whether the latest heading is "every paddock"
  sections: List<Section> = [],
  paddock_count: Size = 0,
  positions: Map<Text, Size> = Map(),  // of the sections, by `unicode.name_key`
}

pub fn parse(text: Str) -> Farm {
  var draft = Draft {}
  for index, written in text.trim_prefix("\u{feff}").lines() {
    if Line.read(index + 1, written) is some(line) { draft.add(line) }
  }

  farm = draft.finish()
  refuse_double_bookings(farm)
  farm
}

fn refuse_double_bookings(farm: Farm) {
  claim fails == any day in 0..farm.dates.size { farm.booked_on(day).size > 1 }

  for day, date in farm.dates {
    booked = farm.booked_on(day)
    if booked.size > 1 {
      names = booked.map(at => farm.name(at)).join(", ")
      fail Mistake { line: none, message: "more than one paddock is booked for {date}: {names}" }
    }
  }
}

fn Draft.add(edit self, line: Line) {
  match line.keyword {
    "period" => set_once(edit @dates, line.period(), line)
    "appetite" => set_once(edit @appetite, line.positive_amount(line.rest()), line)
    "start" => set_once(edit @start, line, line)
    "walk" => set_once(edit @walk, line.walk_limit(), line)
    "gate" => @gates.push(line)
    "paddock" | "lane" => @add_place(line)
    "every" if line.rest().lower_ascii() == "paddock" => @is_in_defaults = true
    "closed" | "booked" if @is_after_gate => fail line.mistake(
      "a gate can't be closed or booked. To shut one way, make it a lane and close that. If this "
        + "line is for a paddock or lane, move it above the gate"
    )
    "closed" => @add_closure(line)
    "booked" => @add_booking(line)
    _ if @is_in_defaults => @defaults.add(line, expected: "area, cover, residual, growth or water")
    else => {
      edit section = @sections.last() else fail line.mistake(
        "expected period, appetite, start, walk, gate, paddock or lane, but found \"{line.keyword}\""
      )
      if section.is_lane() {
        fail line.mistake("a lane has only closed lines, but found \"{line.keyword}\"")
      }

      section.facts.add(line, expected: "area, cover, residual, growth, water, closed or booked")
    }
  }

  @is_after_gate = line.keyword == "gate"
}

fn Draft.add_place(edit self, line: Line) {
  name = line.rest()
  key = unicode.name_key(name)
  if key.is_empty() or name.chars.any(c => c == ',' or c.is_unsafe_to_print()) {
    fail line.mistake("a {line.keyword} needs a name, with no commas or control characters")
  }

  if @positions.get(key) is some(other) {
    fail line.mistake("there's already a {@sections[other].heading.keyword} named \"{name}\"")
  }

  @positions[key] = @sections.size
  is_lane = line.keyword == "lane"
  rank = if is_lane { @sections.size - @paddock_count } else { @paddock_count }
  @sections.push(Section { heading: line, rank })
  if not is_lane { @paddock_count += 1 }
  @is_in_defaults = false
}

fn Draft.add_closure(edit self, line: Line) {
  if @is_in_defaults or @sections.is_empty() {
    fail line.mistake("closed has to be under one paddock or lane")
  }

  @sections[@sections.size - 1].closures.push(line.closure())
}

fn Draft.add_booking(edit self, line: Line) {
  if @is_in_defaults or @sections.is_empty() or @sections[@sections.size - 1].is_lane() {
    fail line.mistake("booked has to be under one paddock")
  }

  @sections[@sections.size - 1].bookings.push(line.booking())
}

// `expected` lists the words that may begin a line under this heading.
fn Facts.add(edit self, line: Line, expected: Str) {
  match line.keyword {
    "area" => set_once(edit @area, line.positive_amount(line.rest()), line)
    "cover" => set_once(edit @cover, line.amount(line.rest()), line)
    "residual" => set_once(edit @residual, line.amount(line.rest()), line)
    "growth" => add_to_schedule(edit @growth, line.amount(line.undated()), line)
    "water" => add_to_schedule(edit @water, line.yes_or_no(line.undated()), line)
    else => fail line.mistake("expected {expected}, but found \"{line.keyword}\"")
  }
}

fn set_once<T>(edit slot: T?, take value: T, line: Line) {
  if slot is not none { fail line.mistake("{line.keyword} is given twice") }
  slot = value
}

fn add_to_schedule<T>(edit values: Schedule<T>, take value: T, line: Line) {
  [_, "from", written] = line.words else return set_once(edit values.initial, value, line)
  date = line.date(written)
  if values.changes.has(date) {
    fail line.mistake("{line.keyword} is given twice for {date}")
  }

  values.changes[date] = value
}

fn Draft.finish(self) -> Farm {
  proved require if @dates is some(dates) { are_consecutive(dates) }

  dates = @dates else fail missing("period")
  appetite = @appetite else fail missing("appetite")
  start = @start else fail missing("start")
  lanes = @sections.filter(section => section.is_lane()).map(lane => lane.heading.rest())
  if not lanes.is_empty() and @walk is none {
    fail Mistake {
      line: none,
      message: "the file has no walk line, which it needs if it has a lane",
    }
  }

  Farm {
    dates,
    appetite,
    start: @starting_paddock(start),
    walk: @walk,
    paddocks: @sections
      .filter(section => not section.is_lane())
      .map(section => section.paddock(@defaults, dates)),
    lanes,
    file_order: @positions.values().sorted_by(position => @place(@sections[position])),
    gates: @gates.map(line => @gate(line)),
    closures: @sections.flat_map(section => {
      section.closures.map(span => Closure { place: @place(section), span })
    }),
    bookings: @sections.flat_map(section => {
      section.bookings.map(span => Booking { paddock: @place(section), span })
    }),
  }
}

fn missing(keyword: Str) -> Mistake {
  Mistake { line: none, message: "the file has no {keyword} line" }
}

// Returns the number that the farm knows this place by.
fn Draft.place(self, section: Section) -> Size {
  if section.is_lane() { @paddock_count + section.rank } else { section.rank }
}

fn Draft.place_named(self, name: Str, line: Line) -> Size {
  position = @positions.get(unicode.name_key(name)) else {
    kind = if line.keyword == "gate" { @gate_end() } else { "paddock" }
    fail line.mistake("there's no {kind} named \"{name.trim()}\"")
  }

  @place(@sections[position])
}

fn Draft.starting_paddock(self, line: Line) -> Size {
  place = @place_named(line.rest(), line)
  if place >= @paddock_count {
    fail line.mistake("the herd has to start in a paddock, not a lane")
  }

  place
}

// What complaints call the end of a gate.
fn Draft.gate_end(self) -> Str {
  if @paddock_count < @sections.size { "place" } else { "paddock" }
}

fn Draft.gate(self, line: Line) -> Gate {
  names = line.rest()
  [one, other] = names.split(',').list()
    else fail line.mistake("a gate needs two {@gate_end()}s with a comma between them")
  gate = Gate { one: @place_named(one, line), other: @place_named(other, line) }
  if gate.one == gate.other {
    fail line.mistake("a gate has to join two different {@gate_end()}s")
  }

  gate
}

// A paddock's own schedule replaces the default one whole. If they were merged, a default such as
// "water yes from June" would turn on the water in a paddock that has none.
fn Section.paddock(self, defaults: Facts, dates: [time.Date]) -> Paddock {
  proved require are_consecutive(dates)

  // Nothing is guessed. Each fact is the paddock's own if it has one, and otherwise the default.
  claim if succeeds {
    some(result.area) == (@facts.area else defaults.area)
      and some(result.cover) == (@facts.cover else defaults.cover)
      and some(result.residual) == (@facts.residual else defaults.residual)
      and @facts.growth.or_else(defaults.growth).gives(result.growth, dates)
      and @facts.water.or_else(defaults.water).gives(result.has_water, dates)
  }

  claim if succeeds {
    heeds_shut_offs(@facts.water, defaults.water, result.has_water, dates)
  }

  growth = if @facts.growth.is_empty() { defaults.growth } else { @facts.growth }
  water = if @facts.water.is_empty() { defaults.water } else { @facts.water }
  paddock = Paddock {
    name: @heading.rest(),
    area: @facts.area else defaults.area else fail @lacks("area"),
    cover: @facts.cover else defaults.cover else fail @lacks("cover"),
    residual: @facts.residual else defaults.residual else fail @lacks("residual"),
    growth: growth.daily(dates) else fail @lacks("growth on {dates[0]}"),
    has_water: water.daily(dates) else fail @lacks("water on {dates[0]}"),
  }

  if overridden_shut_off(@facts.water, defaults.water, paddock.has_water, dates) is some(date) {
    fail @heading.mistake(
      "the farm's water is shut off from {date}, but paddock \"{paddock.name}\" may have a supply "
        + "of its own. Write \"water yes from {date}\" or \"water no from {date}\" under that "
        + "paddock to settle it"
    )
  }

  proof heeded_if_not_overridden(@facts.water, defaults.water, paddock.has_water, dates)
  paddock
}

fn Section.lacks(self, what: Str) -> Mistake {
  @heading.mistake("paddock \"{@heading.rest()}\" has no line for {what}")
}
