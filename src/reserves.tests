import ./farm_file

// Returns the limit on each day, for a paddock that starts with 2 feeds and grows half a feed a
// day.
fn limits(bookings: Str, days: Size) -> List<Feeds> {
  farm = farm_file.parse("""
    period 2027-03-01 to 2027-03-08
    appetite 2
    start Yard
    paddock Yard
      area 1
      cover 4
      residual 0
      growth 1
      water yes
    {bookings}
    """)
  reserves = Reserves(Pasture(farm), days)
  List.filled_by(8, day => reserves.limit(day, 0)).filter(limit => limit < Feeds.max_value())
}

test "each later booked day holds back a feed, less what will have grown by then" {
  expect limits("", 8) == []
  expect limits("booked 2027-03-04", 8) == [3, 3, 3]
  expect limits("booked 2027-03-02\nbooked 2027-03-06 to 2027-03-08", 8) == [2, 3, 3, 3, 3, 4, 5]
}

test "nothing is held back for days beyond the goal, or from the first that can't be fed" {
  expect limits("booked 2027-03-04", 3) == []
  expect limits("booked 2027-03-01 to 2027-03-08", 8) == [1, 2, 3]
}
