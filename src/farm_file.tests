import random
import extra/ucd/breaks

const sample = """
  period 2027-02-27 to 2027-03-01
  appetite 450.5
  start home
  gate River Flat, Home

  paddock Home  # by the shed
    area 2.5
    cover 2800
    residual 1500
    growth 40
    water yes
  paddock River Flat
    area 4
    cover 0
    residual 1600
    growth 0
    water no
  """

type Reading = accepted(Farm) | refused(Mistake)

fn reading(text: Str) -> Reading {
  :accepted(parse(text)) catch e { :refused(e) }
}

// Returns the complaint, after its line number if it has one, or else "accepted".
fn Reading.verdict(self) -> Text {
  :refused(mistake) = self else return "accepted"
  if mistake.line is some(line) { "{line}: {mistake.message}" } else { mistake.message }
}

// Returns the verdict on the sample, once a piece of it has been replaced.
fn complaint(piece: Str, replacement: Str) -> Text {
  reading(sample.replace(piece, replacement)).verdict()
}

test "reads every part of a farm" {
  farm = parse(sample)
  expect farm.dates.map(date => "{date}") == ["2027-02-27", "2027-02-28", "2027-03-01"]
  expect farm.appetite == 450.5 and farm.start == 0
  expect farm.gates == [Gate { one: 1, other: 0 }]
  expect farm.paddocks[0] == Paddock {
    name: "Home",
    area: 2.5,
    cover: 2800,
    residual: 1500,
    growth: [40, 40, 40],
    has_water: [true, true, true],
  }

  expect farm.paddocks[1].name == "River Flat" and not farm.paddocks[1].has_water.has(true)
}

test "a byte-order mark, CR LF, tabs and capitals make no difference" {
  expect parse(sample.replace("yes", "YES").replace("no", "No")) == parse(sample)
  untidy = sample.replace("\n", "\r\n").replace(" ", "\t ").replace("water", "Water")
  expect parse("\u{feff}{untidy}") == parse(sample)
}

test "an unusual line ending can't hide the next line in a comment" {
  ending = each("\r", "\u{b}", "\u{c}", "\u{85}", "\u{2028}", "\u{2029}")
  expect complaint("water yes", "water yes # tank{ending}water no from 2027-02-28")
    == "11: a line has to end with LF or CR LF"
  expect complaint("\n", ending) == "1: a line has to end with LF or CR LF"
  expect complaint("\n", each("\r\r\n", "\n\u{c}\n")) == "accepted"
}

// Asks Unicode's own tables, and not the list that the parser uses.
fn must_end_a_line(c: Char) -> Bool {
  // The end of the text counts as one such break.
  breaks.line_segments("a{c}b").filter(segment => segment.break_kind is :mandatory).size > 1
}

test "a comment may hold any character, except one that Unicode calls a line break" {
  var harmless = ""
  for code in 0..=0x10ffff {
    c = Char.of(u32(code)) else continue
    if not must_end_a_line(c) {
      harmless.push_char(c)
    } else if c != '\n' {
      expect complaint("by the shed", "by the{c}shed") == "6: a line has to end with LF or CR LF"
    }
  }

  expect parse(sample.replace("by the shed", harmless)) == parse(sample)
}

test "nothing that's left out is guessed" {
  for keyword in ["period", "appetite", "start"] {
    expect complaint(keyword, "#") == "the file has no {keyword} line"
  }

  for keyword in ["area", "cover", "residual"] {
    expect complaint(keyword, "#") == "6: paddock \"Home\" has no line for {keyword}"
  }

  for keyword in ["growth", "water"] {
    expect complaint(keyword, "#") == "6: paddock \"Home\" has no line for {keyword} on 2027-02-27"
  }

  expect complaint("water yes", "water yes from 2027-02-28")
    == "6: paddock \"Home\" has no line for water on 2027-02-27"
}

test "bad figures and dates are refused" {
  expect complaint("area 4", "area 0") == "13: area has to be more than 0"
  expect complaint("450.5", "0") == "2: appetite has to be more than 0"
  expect complaint("growth 40", "growth -1") == "10: growth has to be from 0 to 1,000,000,000"
  expect complaint("2800", "1000000001") == "8: cover has to be from 0 to 1,000,000,000"
  for text in ["2,800", "2800 kg", "0.00001", "", "NaN"] {
    expect complaint("2800", text)
      == "8: cover needs a plain number with at most 4 decimal places, but found \"{text}\""
  }

  expect complaint("yes", "maybe") == "11: water needs yes or no, but found \"maybe\""
  expect complaint("02-27", "02-29") == "1: \"2027-02-29\" isn't a date such as 2027-03-01"
  expect complaint("02-27", "03-02") == "1: the period ends before it begins"
  expect complaint(" to ", " ") == "1: expected \"period FIRST-DATE to LAST-DATE\""
}

test "bad names and gates are refused" {
  expect complaint("start home", "start Hill") == "3: there's no paddock named \"Hill\""
  expect complaint(", Home", ", Hill") == "4: there's no paddock named \"Hill\""
  expect complaint(", Home", " Home") == "4: a gate needs two paddocks with a comma between them"
  expect complaint(", Home", ", river flat") == "4: a gate has to join two different paddocks"
  expect complaint("paddock River Flat", "paddock HOME")
    == "12: there's already a paddock named \"HOME\""
  for name in ["", "\u{a0}", "A, B", "A\u{1b}[2J"] {
    expect complaint("paddock Home", "paddock {name}")
      == "6: a paddock needs a name, with no commas or control characters"
  }
}

test "repeated, unknown and misplaced lines are refused" {
  expect complaint("cover 0", "area 4") == "14: area is given twice"
  expect complaint("start home", "appetite 1") == "3: appetite is given twice"
  expect complaint("cover 0", "cuver 0")
    == "14: expected area, cover, residual, growth, water, closed or booked, but found \"cuver\""
  expect complaint("cover 0", "every paddock\ncuver 0")
    == "15: expected area, cover, residual, growth or water, but found \"cuver\""
  expect complaint("start home", "area 4")
    == "3: expected period, appetite, start, walk, gate, paddock or lane, but found \"area\""
}

// The sample's lines, with one of each other kind too, and without comments.
fn sample_lines() -> List<Text> {
  others = "water yes from 2027-03-01\nbooked 2027-02-28 to 2027-03-01\nwalk 4\nlane Race\n"
    + "closed 2027-03-05 to 2027-03-20"
  "{sample}\n{others}".lines().map(line => copy line.cut('#').0.trim())
}

// Reads those lines, once the one at this index has been replaced.
fn reading_with(index: Int, replacement: Str) -> Reading {
  var lines = sample_lines()
  lines[index] = replacement
  reading(lines.join("\n"))
}

test "no line may be given twice, except a gate, a closure or a booking" {
  for index, line in sample_lines() {
    is_harmless = line.cut(' ').0 is "" | "gate" | "closed" | "booked"
    expect reading_with(index, "{line}\n{line}")
      .verdict()
      .starts_with(if is_harmless { "accepted" } else { "{index + 2}: " })
  }
}

test "no word in a line is passed over" {
  extra = each("2", "to 2027-03-09", ", Home")
  for index, line in sample_lines() {
    // Any words may be a place's name.
    if line.cut(' ').0 is "paddock" | "lane" { continue }

    expect reading_with(index, line) is :accepted(_)
    expect reading_with(index, "{line} {extra}").verdict().starts_with("{index + 1}: ")
    for word in line.words() {
      expect reading_with(index, line.replace(word, "oops")).verdict().starts_with("{index + 1}: ")
    }
  }
}

// Every way to end a line with up to four of these.
fn line_endings() -> List<Text> {
  var endings: List<Text> = [""]
  for _ in 0..4 {
    endings =
      [""] + endings.flat_map(ending => ["#", " ", "\t", "\u{a0}", "2"].map(c => "{ending}{c}"))
  }

  endings
}

test "no word of a name is taken for a comment, and other lines' comments are left alone" {
  is_shouted = each(false, true)
  endings = line_endings()
  for index, line in sample_lines() {
    has_a_name = line.cut(' ').0 is "paddock" | "lane" | "start" | "gate"
    for ending in endings {
      written = "{if is_shouted { line.upper_ascii() } else { line }}{ending}"
      word = written.words().first_where(word => word.has('#')) else continue
      with_comment = reading_with(index, written)
      if has_a_name and word != "#" {
        expect with_comment.verdict().starts_with("{index + 1}: a name can't hold")
      } else {
        expect with_comment == reading_with(index, written.cut('#').0)
      }
    }
  }
}

test "a # that stands alone begins a comment, however the line ends" {
  ending = each(" 1\n", "\n", "\r\n", "\r\r\n", "\u{c}\n")
  expect parse(sample.replace("# by the shed\n", "#{ending}")) == parse(sample)
  expect parse("{sample.replace("start home", "")}\nstart home #") == parse(sample)
}

test "names ignore case beyond ASCII, wherever they're used" {
  accented = sample.replace("paddock Home", "paddock Été").replace(", Home", ", ÉTÉ")
  farm = parse(accented.replace("start home", "start éTÉ"))
  expect farm.start == 0 and farm.gates == [Gate { one: 1, other: 0 }]
}

fn growth_given(lines: [Str]) -> List<Amount> {
  parse(sample.replace("growth 40", lines.join("\n"))).paddocks[0].growth
}

test "a dated line holds from its date until the next, in any order" {
  expect growth_given(["growth 1", "growth 2 from 2027-02-28"]) == [1, 2, 2]
  expect growth_given(["growth 3 from 2027-03-01", "growth 2 from 2027-02-28", "growth 1"])
    == [1, 2, 3]
  expect growth_given(["growth 1", "growth 2 from 2027-02-27"]) == [2, 2, 2]
  outage = "water yes from 2027-03-01\nwater no from 2027-02-28\nwater yes"
  expect parse(sample.replace("water yes", outage)).paddocks[0].has_water == [true, false, true]
}

test "dates may lie outside the period" {
  expect growth_given(["growth 2 from 2027-01-01", "growth 1 from 1999-01-01", "growth 7"])
    == [2, 2, 2]
  expect growth_given(["growth 1", "growth 2 from 9999-12-31"]) == [1, 1, 1]
}

test "a dated line that's unclear is refused" {
  expect complaint("water yes", "water yes from 2027-01-01\nwater no from 2027-01-01")
    == "12: water is given twice for 2027-01-01"
  expect complaint("water yes", "water yes\nwater no") == "12: water is given twice"
  expect complaint("water yes", "water yes from March")
    == "11: \"March\" isn't a date such as 2027-03-01"
  for unclear in ["water no until 2027-03-01", "water no from 2027-02-01 to 2027-02-28"] {
    expect complaint("water yes", unclear)
      == "11: expected \"water VALUE\" or \"water VALUE from DATE\""
  }
}

const defaults = """
  every paddock
    area 1
    cover 2
    residual 3
    growth 4
    growth 5 from 2027-02-28
    water no
    water yes from 2027-03-01
  """

test "every paddock fills in only what a paddock leaves out, wherever it's written" {
  hill = Paddock {
    name: "Hill",
    area: 1,
    cover: 9,
    residual: 3,
    growth: [4, 5, 5],
    has_water: [false, false, true],
  }

  with_hill = "{sample}\npaddock Hill\ncover 9"
  expect parse("{defaults}\n{with_hill}").paddocks == parse(sample).paddocks + [hill]
  expect parse("{with_hill}\n{defaults}").paddocks == parse(sample).paddocks + [hill]
}

test "only \"every paddock\" begins the defaults, and only a paddock ends them" {
  for heading in ["every", "every field", "every paddock but Home"] {
    expect complaint("start home", "start home\n{heading}")
      == "4: expected period, appetite, start, walk, gate, paddock or lane, but found \"every\""
  }

  bare = sample.replace("cover 2800", "").replace("cover 0", "")
  farm = parse("{bare}\nEvery Paddock\ngate Home, River Flat\ncover 7")
  expect farm.paddocks.map(paddock => paddock.cover) == [7, 7]
}

test "a paddock's own dates aren't patched with the defaults" {
  expect complaint("water no", "water no from 2027-03-01\n{defaults}")
    == "12: paddock \"River Flat\" has no line for water on 2027-02-27"
}

// A model of water lines, written from the rule's words. Day 0 stands for a line with no date.
data WaterLine { day: Int, is_on: Bool }

const march_days = [3, 4, 5]  // The period, which leaves room for lines before and after it.

fn draw_water_lines(edit rng: random.Rng) -> List<WaterLine> {
  var lines = List<WaterLine>()
  for day in 0..=6 {
    if rng.chance(if day == 0 { 0.7 } else { 0.25 }) {
      lines.push(WaterLine { day, is_on: rng.chance(0.5) })
    }
  }

  rng.shuffle(edit lines)
  lines
}

fn water_text(lines: [WaterLine]) -> List<Text> {
  lines.map(line => {
    from = if line.day == 0 { "" } else { " from 2027-03-0{line.day}" }
    "water {if line.is_on { "yes" } else { "no" }}{from}"
  })
}

fn line_in_force(lines: [WaterLine], day: Int) -> WaterLine? {
  lines.filter(line => line.day <= day).max_by(line => line.day)
}

// Returns the paddock's water on each day, or else fails with words that its complaint must have.
fn modeled_water(name: Str, heading: Int, own: [WaterLine], farm: [WaterLine]) -> List<Bool> {
  water = march_days.map(day => {
    line = line_in_force(if own.is_empty() { farm } else { own }, day)
      else fail Mistake { line: heading, message: "paddock \"{name}\" has no line for water" }
    line.is_on
  })

  for day in march_days {
    general = line_in_force(farm, day) else continue
    particular = line_in_force(own, day) else continue
    if not general.is_on and particular.is_on and particular.day < general.day {
      fail Mistake { line: heading, message: "from 2027-03-0{general.day}, but paddock \"{name}\"" }
    }
  }

  water
}

test "a file is refused just when its water lines leave a day in doubt" {
  var rng = random.new(1), accepted = 0, unsettled = 0
  for _ in 0..20_000 {
    farm = draw_water_lines(edit rng)
    general = ["every paddock\narea 1\ncover 1\nresidual 1\ngrowth 1"] + water_text(farm)
    var lines: List<Text> = ["period 2027-03-03 to 2027-03-05", "appetite 1", "start A"]
    var expected = List<List<Bool>>(), first_mistake: Mistake? = none
    for name in ["B", "A"] {
      own = draw_water_lines(edit rng)
      heading = lines.size + 1
      lines += ["paddock {name}"] + water_text(own)
      expected.push(modeled_water(name, heading, own, farm) catch e {
        first_mistake = first_mistake else e
        continue
      })
    }

    parsed = parse((lines + general).join("\n")) catch e {
      expect first_mistake is some(mistake)
        and e.line == mistake.line
        and e.message.contains(mistake.message)
      if e.message.contains("shut off") { unsettled += 1 }
      continue
    }

    expect first_mistake is none
    expect parsed.paddocks.map(paddock => paddock.has_water) == expected
    accepted += 1
  }

  expect accepted > 2000 and unsettled > 2000
}

// Returns the days of the sample's period on which Home is closed by these lines.
fn days_closed(lines: [Str]) -> List<Int> {
  farm = parse(sample.replace("water yes", "water yes\n{lines.join("\n")}"))
  for day in 0..3 { expect not farm.closed_on(day).has(1) }
  [0, 1, 2].filter(day => farm.closed_on(day).has(0))
}

test "a closure includes both its dates, and may overlap others or lie outside the period" {
  expect days_closed([]) == []
  expect days_closed(["Closed # for hay"]) == [0, 1, 2]
  expect days_closed(["closed 2027-02-28 to 2027-02-28"]) == [1]
  expect days_closed(["closed 2027-03-01 to 9999-12-31", "closed 1999-01-01 to 2027-02-27"])
    == [0, 2]
  expect days_closed(["closed 2027-02-27 to 2027-03-01", "closed 2027-02-28 to 2027-02-28"])
    == [0, 1, 2]
  expect days_closed(["closed 2027-03-02 to 2027-03-09", "closed 2027-02-01 to 2027-02-26"]) == []
  expect days_closed(["closed", "closed", "closed 2027-02-28 to 2027-02-28"]) == [0, 1, 2]
}

test "a closure that's unclear or misplaced is refused" {
  for unclear in [
    "yes",
    "2027-03-01",
    "from 2027-03-01",
    "2027-03-01 to",
    "2027-03-01 - 2027-03-02",
  ] {
    expect complaint("cover 0", "closed {unclear}")
      == "14: expected \"closed\" or \"closed FIRST-DATE to LAST-DATE\""
  }

  expect complaint("cover 0", "closed 2027-03-01 to May")
    == "14: \"May\" isn't a date such as 2027-03-01"
  expect complaint("cover 0", "closed 2027-03-02 to 2027-03-01")
    == "14: the closure ends before it begins"
  misplaced = "closed has to be under one paddock or lane"
  expect complaint("start home", "closed") == "3: {misplaced}"
  expect complaint("water no", "water no\nevery paddock\nclosed") == "19: {misplaced}"
}

test "a closed paddock still needs its five facts" {
  expect complaint("cover 0", "closed") == "12: paddock \"River Flat\" has no line for cover"
}

test "walk is given once, anywhere, as a whole number from 1 to 1000" {
  expect parse(sample).max_gates() == 1
  expect parse("Walk 1000\n{sample}").max_gates() == 1000
  expect parse(sample.replace("cover 0", "walk 1#gate\ncover 0")).walk == 1
  expect complaint("cover 0", "walk 2\nwalk 2") == "15: walk is given twice"
  for text in ["0", "1001", "-1", "2.5", "2 gates", "", "99999999999999999999"] {
    expect complaint("cover 0", "walk {text}")
      == "14: walk needs a whole number from 1 to 1000, but found \"{text}\""
  }
}

test "lanes are numbered after the paddocks, and keep their order in the file" {
  lanes = "walk 2\nLane Main  Race\nclosed\ngate main race, Track\n"
  middle = "lane Track\ngate Home, Track\npaddock River Flat\nclosed"
  farm = parse(lanes + sample.replace("paddock River Flat", middle) + "\n{defaults}")
  expect farm.paddocks == parse(sample).paddocks and farm.start == 0
  expect farm.lanes == ["Main Race", "Track"] and farm.file_order == [1, 3, 0, 2]
  expect farm.gates.map(gate => (gate.one, gate.other)) == [(2, 3), (1, 0), (0, 3)]
  expect farm.closed_on(0) == Set.of([Size(1), 2])
}

test "a lane is refused where only a paddock will do" {
  expect complaint("start home", "start race\nwalk 2\nlane Race")
    == "3: the herd has to start in a paddock, not a lane"
  for keyword in ["area", "cover", "residual", "growth", "water"] {
    expect complaint("water no", "water no\nevery paddock\nlane Race\nwalk 2\n{keyword} 1")
      == "21: a lane has only closed lines, but found \"{keyword}\""
  }

  expect complaint("water no", "water no\nwalk 2\nlane Race\nevery paddock\narea 1") == "accepted"
  expect complaint("water no", "water no\nwalk 2\nlane Race\nevery paddock\nclosed")
    == "21: closed has to be under one paddock or lane"
}

test "a lane needs a walk line, a name of its own and proper gates" {
  expect complaint("water no", "water no\nlane Race")
    == "the file has no walk line, which it needs if it has a lane"
  expect complaint("water no", "lane HOME") == "17: there's already a paddock named \"HOME\""
  expect complaint("start home", "lane HOME") == "6: there's already a lane named \"Home\""
  expect complaint("water no", "lane {each("", "A, B", "A\u{1b}[2J")}")
    == "17: a lane needs a name, with no commas or control characters"
  for (gate, message) in [
    ("Race, Rase", "there's no place named \"Rase\""),
    ("Race, race", "a gate has to join two different places"),
    ("Race", "a gate needs two places with a comma between them"),
  ] {
    expect complaint("water no", "water no\nwalk 1\nlane Race\ngate {gate}") == "20: {message}"
  }
}

// Returns the paddocks that are booked on each day of the sample's period.
fn booked(home: Str, river_flat: Str) -> List<List<Size>> {
  farm =
    parse("walk 1\nlane Race\n{sample.replace("water yes", "water yes\n{home}")}\n{river_flat}")
  List.filled_by(3, day => farm.booked_on(day).keys())
}

test "a booking is for a day or includes both its dates, and may overlap its paddock's others" {
  expect booked("", "") == [[], [], []]
  expect booked("Booked 2027-02-28#vet", "booked 2027-03-01 to 2027-03-01") == [[], [0], [1]]
  expect booked("booked 2027-03-01 to 9999-12-31", "booked 1999-01-01 to 2027-02-27")
    == [[1], [], [0]]
  expect booked("booked 2027-02-28\nbooked 2027-02-27 to 2027-03-01", "") == [[0], [0], [0]]
}

test "bookings outside the period have no effect, even if they clash" {
  outside = "booked 2027-02-01 to 2027-02-26\nbooked 2027-03-02"
  expect booked(outside, outside) == [[], [], []]
}

test "a booking that's unclear or misplaced is refused" {
  for unclear in ["", "from 2027-03-01", "2027-03-01 to", "2027-03-01 - 2027-03-02"] {
    expect complaint("cover 0", "booked {unclear}")
      == "14: expected \"booked DATE\" or \"booked FIRST-DATE to LAST-DATE\""
  }

  expect complaint("cover 0", "booked {each("May", "2027-03-01 to May")}")
    == "14: \"May\" isn't a date such as 2027-03-01"
  expect complaint("cover 0", "booked 2030-03-02 to 2030-03-01")
    == "14: the booking ends before it begins"
  misplaced = "booked has to be under one paddock"
  expect complaint("start home", "booked 2027-03-01") == "3: {misplaced}"
  for heading in ["every paddock", "lane Race"] {
    expect complaint("water no", "water no\n{heading}\nbooked 2027-03-01") == "19: {misplaced}"
  }
}

test "the earliest day of the period that's booked for two paddocks is named" {
  both = "booked 2027-02-01 to 2027-03-09\npaddock Hill\n"
  for (lines, date) in [
    ("booked 2027-03-01\nbooked 2027-02-28", "2027-02-28"),
    ("booked 2027-02-20 to 2027-02-28", "2027-02-27"),
    ("booked 2027-03-01 to 2027-03-05", "2027-03-01"),
  ] {
    expect complaint("water no", "water no\n{both}{lines}\n{defaults}")
      == "more than one paddock is booked for {date}: River Flat, Hill"
  }
}

// Each of these may stand under a paddock, where it's no mistake by itself.
const kinds_of_line: List<Text> = [
  "gate Home, River Flat",
  "\tGATE Home, River Flat # by the ford",
  "closed",
  "  Closed 2027-02-28 to 2027-02-28#flood",
  "closed 2030-01-01 to 2030-01-02",
  "booked 2027-02-28",
  "  BOOKED 2030-01-01 to 2030-01-02",
  "",
  " \t\r",
  "# gate Home, River Flat",
  "growth 1 from DATE",
]

test "a closure or a booking is refused just after a gate, and otherwise is its paddock's" {
  var rng = random.new(each(0..2000)), text: Text = sample
  var words = List<Text>(), first_mistake: Int? = none
  for index in 0..6 {
    line = kinds_of_line[rng.below(kinds_of_line.size)].replace("DATE", "203{index}-01-01")
    text.add("\n{line}")
    lower = line.lower_ascii()
    word = lower.words().first() else continue
    if word is "closed" | "booked" and words.last() == "gate" and first_mistake is none {
      first_mistake = sample.lines().size + index + 1
    }

    if word != "#" { words.push(word) }
  }

  farm = parse(text) catch e {
    expect e.line == first_mistake and e.message.starts_with("a gate can't be closed or booked")
    return
  }

  expect first_mistake is none
  expect farm.closures.map(closure => closure.place)
    == List.filled(words.count(word => word == "closed"), Size(1))
  expect farm.bookings.map(booking => booking.paddock)
    == List.filled(words.count(word => word == "booked"), Size(1))
}

test "a gate can't be closed or booked under any heading, or under none" {
  heading = each("", "every paddock", "lane Race", "paddock Hill")
  line = each("closed", "closed for repairs", "booked 2027-03-01", "booked")
  expect complaint("gate River Flat, Home", "{heading}\ngate River Flat, Home\n{line}")
    .starts_with("6: a gate can't be closed or booked")
}
