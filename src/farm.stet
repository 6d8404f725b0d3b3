// The farm, as the planner sees it. Days are counted from 0, and a paddock is known by its position
// in the farm's list. A place is a paddock or a lane, and the lanes are numbered after the
// paddocks.
import time
import ./routes { is_booked, is_closed }

// Every figure is exact, so rounding never decides whether a paddock may be grazed. The limit is
// far beyond any farm, and keeps the weight of a paddock's grass within an i128.
pub type Figure = Decimal(4)
pub type Amount = Figure where 0 <= it <= 1_000_000_000
pub type PositiveAmount = Figure where 0 < it <= 1_000_000_000

// `growth` and `has_water` have an item for each day of the period.
pub data Paddock {
  name: Text,
  area: PositiveAmount,
  cover: Amount,  // on the evening before the first day
  residual: Amount,
  growth: List<Amount>,
  has_water: List<Bool>,
}

// The herd can go through a gate in either direction.
pub data Gate { one: Size, other: Size }

pub type WalkLimit = Int where 1 <= it <= 1000

// Both dates are included.
pub data Span { first: time.Date, last: time.Date }

// `span` is none if the place is closed every day.
pub data Closure { place: Size, span: Span? }

pub data Booking { paddock: Size, span: Span }

pub data Farm {
  dates: List<time.Date>,
  appetite: PositiveAmount,
  start: Size,       // where the herd is on the evening before the first day
  walk: WalkLimit?,  // none if the file doesn't give one
  paddocks: List<Paddock>,
  lanes: List<Text>,
  file_order: List<Size>,  // for each place, how many others come before it in the file
  gates: List<Gate>,
  closures: List<Closure>,
  bookings: List<Booking>,
}
  where start < paddocks.size,
    every paddock in paddocks {
      paddock.growth.size == dates.size and paddock.has_water.size == dates.size
    },
    file_order.size == paddocks.size + lanes.size,
    every gate in gates { gate.one < file_order.size and gate.other < file_order.size }

pub fn Farm.places(self) -> Size { @file_order.size }

pub fn Farm.is_paddock(self, place: Size) -> Bool { place < @paddocks.size }

pub fn Farm.name(self, place: Size) -> Str {
  if @is_paddock(place) { @paddocks[place].name } else { @lanes[place - @paddocks.size] }
}

// The most gates that the herd goes through in a morning.
pub fn Farm.max_gates(self) -> WalkLimit { @walk else 1 }

// Returns the places that the herd may not enter or stay in on this day.
pub fn Farm.closed_on(self, day: Size) -> Set<Size> {
  require day < @dates.size
  claim every place: Size { result.has(place) == is_closed(self, day, place) }

  var closed = Set<Size>()
  for closure in @closures {
    if closure.span is some(span) and not (span.first <= @dates[day] <= span.last) { continue }
    closed.add(closure.place)
  }

  closed
}

// Returns the paddocks that are booked for this day. A file that books more than one is refused.
pub fn Farm.booked_on(self, day: Size) -> Set<Size> {
  require day < @dates.size
  claim every at: Size { result.has(at) == is_booked(self, day, at) }

  var booked = Set<Size>()
  for booking in @bookings {
    if booking.span.first <= @dates[day] <= booking.span.last { booked.add(booking.paddock) }
  }

  booked
}
