// Bookings that are kept, and those that are refused.
import server/scenarios { CommandResult, run_command }
import ./helpers { opening, refusal, with_tool }

test "a booked paddock's grass is saved for its days" with scenarios {
  farm = opening(days: 4, start: "Yard", appetite: 600, area: 2) + """
    gate Yard, Ridge
    paddock Yard
      cover 2100
      booked 2027-03-03 to 2027-03-04
    paddock Ridge
      cover 2100
    """
  with_tool(() => {
    expect run_command("-", input: farm) == CommandResult {
      stdout: """
        Date        Paddock  Move        Cover before  Cover after  Residual
        2027-03-01  Ridge    from Yard           2100         1800      1500
        2027-03-02  Ridge    stay                1800         1500      1500
        2027-03-03  Yard     from Ridge          2100         1800      1500
        2027-03-04  Yard     stay                1800         1500      1500

        Planned the whole period of 4 days.

        """,
    }
  })
}

test "the herd is brought near a booked paddock in time" with scenarios {
  farm = opening(days: 5, appetite: 600, area: 2, growth: 10) + """
    walk 2
    gate Home, Mid
    gate Mid, Race
    gate Race, Yard
    paddock Home
      cover 2100
    paddock Mid
      cover 2100
    paddock Yard
      cover 1800
      booked 2027-03-02  # the vet
    lane Race
    """
  with_tool(() => {
    expect run_command("-", input: farm) == CommandResult {
      stdout: """
        Date        Paddock  Move                Cover before  Cover after  Residual
        2027-03-01  Mid      from Home                   2110         1810      1500
        2027-03-02  Yard     from Mid via Race           1820         1520      1500
        2027-03-03  Mid      from Yard via Race          1830         1530      1500
        2027-03-04  Home     from Mid                    2140         1840      1500
        2027-03-05  Home     stay                        1850         1550      1500

        Planned the whole period of 5 days.

        """,
    }
  })
}

test "bookings may overlap, and count only within the period" with scenarios {
  farm = opening(days: 4, appetite: 600, area: 2) + """
    gate Home, Yard
    paddock Home
      cover 1800
      booked 2027-02-27
      booked 2027-03-05
    paddock Yard
      cover 2400
      booked 2027-02-26 to 2027-03-02
      booked 2027-03-02
      booked 2027-03-04 to 2027-03-09
    """
  with_tool(() => {
    expect run_command("-", input: farm) == CommandResult {
      stdout: """
        Date        Paddock  Move       Cover before  Cover after  Residual
        2027-03-01  Yard     from Home          2400         2100      1500
        2027-03-02  Yard     stay               2100         1800      1500
        2027-03-03  Home     from Yard          1800         1500      1500
        2027-03-04  Yard     from Home          1800         1500      1500

        Planned the whole period of 4 days.

        """,
    }
  })
}

test "the herd walks through a paddock from one booking to the next" with scenarios {
  farm = opening(days: 3, appetite: 600, area: 2) + """
    walk 2
    gate Home, Flat
    gate Flat, Yard
    paddock Home
      cover 1800
      booked 2027-03-02
    paddock Flat
      cover 1800
    paddock Yard
      cover 1800
      booked 2027-03-01
    """
  with_tool(() => {
    expect run_command("-", input: farm) == CommandResult {
      stdout: """
        Date        Paddock  Move                Cover before  Cover after  Residual
        2027-03-01  Yard     from Home via Flat          1800         1500      1500
        2027-03-02  Home     from Yard via Flat          1800         1500      1500
        2027-03-03  Flat     from Home                   1800         1500      1500

        Planned the whole period of 3 days.

        """,
    }
  })
}

test "a booking that clashes, is misplaced, runs backward or is misspelled is refused"
    with scenarios {
  farm = opening(days: 4, start: "Yard", appetite: 600, area: 2) + """
    gate Yard, Ridge
    paddock Yard
      cover 2100
    paddock Ridge
      cover 2100

    """
  ridge = "paddock Ridge"
  clashing = farm.replace("2100", "3000").replace(ridge, "booked 2027-03-01 to 2027-03-04\n{ridge}")
    + "booked 2027-03-04\nbooked 2027-03-02 to 2027-03-03"
  in_a_lane = farm.replace("gate Yard, Ridge", "walk 2\ngate Yard, Race\ngate Race, Ridge")
    + "lane Race\nbooked 2027-03-03"
  backward = farm.replace(ridge, "booked 2027-03-04 to 2027-03-03\n{ridge}")
  misspelled = farm.replace(ridge, "book 2027-03-03\n{ridge}")
  with_tool(() => {
    expect run_command("-", input: clashing)
      == refusal("more than one paddock is booked for 2027-03-02: Yard, Ridge")
    expect run_command("-", input: in_a_lane)
      == refusal("line 17: booked has to be under one paddock")
    expect run_command("-", input: backward)
      == refusal("line 12: the booking ends before it begins")
    expect run_command("-", input: misspelled) == refusal(
      "line 12: expected area, cover, residual, growth, water, closed or booked, but found \"book\""
    )
  })
}
