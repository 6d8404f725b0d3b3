// Reads one line of a farm file, and the figures and dates in it.
import time
import ./farm { Amount, Figure, PositiveAmount, Span, WalkLimit }
import ./schedule { are_consecutive }

// `line` is none if the mistake is in no one line, as when something was left out of the file.
pub data Mistake { line: Int?, message: Text }

// A line that isn't blank, without its comment.
pub data Line { number: Int, keyword: Text, words: List<Text> }

// Returns none if the line is blank, or only a comment.
pub fn Line.read(number: Int, written: Str) -> Line? {
  // An editor may show a new line at any of these, and a comment would then hide that line.
  if written.trim_end().chars.any(is_line_break) {
    fail Mistake { line: number, message: "a line has to end with LF or CR LF" }
  }

  (content, comment) = written.cut('#')
  words: List<Text> = content.words().map(word => copy word)
  keyword = try words.first()
  line = Line { number, keyword: keyword.lower_ascii(), words: words[1..] }
  if line.keyword is "paddock" | "lane" | "start" | "gate"
      and comment is some(after)
      and not is_set_apart(content, after) {
    fail line.mistake(
      "a name can't hold \"#\". For a comment, put a space before and after the \"#\""
    )
  }

  line
}

// All of Unicode's, which from LF to CR include the vertical tab and the form feed.
fn is_line_break(c: Char) -> Bool { c is '\n'..='\r' | '\u{85}' | '\u{2028}' | '\u{2029}' }

// Whether the # between these two is a word by itself. In "Lot #1", it may be part of the name.
fn is_set_apart(before: Str, after: Str) -> Bool {
  (before.ends_with(" ") or before.ends_with("\t"))
    and (after.starts_with(" ") or after.starts_with("\t") or after.trim_end().is_empty())
}

pub fn Line.mistake(self, message: Str) -> Mistake { Mistake { line: @number, message } }

pub fn Line.rest(self) -> Text { @words.join(" ") }

// Returns the value in a line that may end with a date.
pub fn Line.undated(self) -> Text {
  if @words is not ([_] | [_, "from", _]) {
    fail @mistake("expected \"{@keyword} VALUE\" or \"{@keyword} VALUE from DATE\"")
  }

  @words[0]
}

// This doesn't use `span`, which would complain of the other date when both are bad.
pub fn Line.period(self) -> List<time.Date> {
  claim if succeeds { are_consecutive(result) }

  [first, "to", last] = @words else fail @mistake("expected \"period FIRST-DATE to LAST-DATE\"")
  if @date(last) < @date(first) { fail @mistake("the period ends before it begins") }
  @date(first).through(@date(last))
}

pub fn Line.walk_limit(self) -> WalkLimit {
  text = @rest()
  if text.parse_digits(10) is some(gates) and WalkLimit.of(gates) is some(limit) { return limit }
  fail @mistake("walk needs a whole number from 1 to 1000, but found \"{text}\"")
}

// Returns none for a closure of every day.
pub fn Line.closure(self) -> Span? {
  if @words.is_empty() { return none }

  [first, "to", last] =
    @words else fail @mistake("expected \"closed\" or \"closed FIRST-DATE to LAST-DATE\"")
  @span("closure", first, last)
}

pub fn Line.booking(self) -> Span {
  match @words {
    [date] => @span("booking", date, date)
    [first, "to", last] => @span("booking", first, last)
    else => fail @mistake("expected \"booked DATE\" or \"booked FIRST-DATE to LAST-DATE\"")
  }
}

fn Line.span(self, what: Str, first: Str, last: Str) -> Span {
  span = Span { first: @date(first), last: @date(last) }
  if span.last < span.first { fail @mistake("the {what} ends before it begins") }
  span
}

pub fn Line.date(self, text: Str) -> time.Date {
  time.Date.parse(text) else fail @mistake("\"{text}\" isn't a date such as 2027-03-01")
}

pub fn Line.amount(self, text: Str) -> Amount {
  figure = Figure.read(text) else fail @mistake(
    "{@keyword} needs a plain number with at most 4 decimal places, but found \"{text}\""
  )
  Amount.of(figure) else fail @mistake("{@keyword} has to be from 0 to 1,000,000,000")
}

pub fn Line.positive_amount(self, text: Str) -> PositiveAmount {
  PositiveAmount.of(@amount(text)) else fail @mistake("{@keyword} has to be more than 0")
}

pub fn Line.yes_or_no(self, text: Str) -> Bool {
  match text.lower_ascii() {
    "yes" => true
    "no" => false
    else => fail @mistake("{@keyword} needs yes or no, but found \"{text}\"")
  }
}
