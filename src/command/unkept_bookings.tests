// A booking that can't be kept: where the plan stops, and what the report blames.
import server/scenarios { CommandResult, run_command }
import ./helpers { opening, with_tool }

test "a booking that can't be kept ends the plan, though there's grass elsewhere" with scenarios {
  no_feed = "it can't feed the herd and keep its residual"
  (yard, shortage, faults) = each(
    ("cover 1599\ngate Home, Yard", "Grass", no_feed),
    ("cover 1600\ngate Home, Yard\nwater no", "Water", "it's dry"),
    ("cover 1600\nclosed\ngate Home, Yard", "Access", "it's closed"),
    ("cover 1600", "Access", "no gate leads there from Home"),
    ("cover 1600\nwalk 2", "Access", "no open way of at most 2 gates leads there from Home"),
    (
      "cover 0\nwater no\nclosed\ngate Home, Yard",
      "Grass",
      "{no_feed}, and it's dry, and it's closed",
    ),
    (
      "cover 0\nwater no\nclosed",
      "Grass",
      "{no_feed}, and it's dry, and it's closed, and no open way of at most 1 gate leads there from Home",
    ),
  )
  farm = opening(days: 3) + "paddock Home\ncover 2000\npaddock Yard\nbooked 2027-03-02\n{yard}"
  with_tool(() => {
    expect run_command("-", input: farm) == CommandResult {
      exit_code: 1,
      stdout: """
        Date        Paddock  Move  Cover before  Cover after  Residual
        2027-03-01  Home     stay          2000         1900      1500

        Planned only 1 of 3 days. {shortage} ran out on 2027-03-02.
        Yard is booked that day, but {faults}.
        No safe plan is longer.

        """,
    }
  })
}

test "a closed paddock doesn't hide that no way leads to its booking" with scenarios {
  farm = opening(days: 4) + """
      cover 3000
    walk 2
    gate Home, Race
    gate Race, Yard
    paddock Home
    lane Race
      closed
    paddock Yard
      closed 2027-03-03 to 2027-03-03
      booked 2027-03-03
    """
  with_tool(() => {
    expect run_command("-", input: farm) == CommandResult {
      exit_code: 1,
      stdout: """
        Date        Paddock  Move  Cover before  Cover after  Residual
        2027-03-01  Home     stay          3000         2900      1500
        2027-03-02  Home     stay          2900         2800      1500

        Planned only 2 of 4 days. Access ran out on 2027-03-03.
        Yard is booked that day, but it's closed, and no open way of at most 2 gates leads there from Home.
        No safe plan is longer.

        """,
    }
  })
}

test "a feed is saved for a booking that's dry, and only the water is blamed" with scenarios {
  farm = opening(days: 5, start: "Yard") + """
      cover 1800
    gate Yard, Ridge
    paddock Ridge
      water no
      water yes from 2027-03-03
    paddock Yard
      water yes
      water no from 2027-03-04
      booked 2027-03-04
    """
  with_tool(() => {
    expect run_command("-", input: farm) == CommandResult {
      exit_code: 1,
      stdout: """
        Date        Paddock  Move       Cover before  Cover after  Residual
        2027-03-01  Yard     stay               1800         1700      1500
        2027-03-02  Yard     stay               1700         1600      1500
        2027-03-03  Ridge    from Yard          1800         1700      1500

        Planned only 3 of 5 days. Water ran out on 2027-03-04.
        Yard is booked that day, but it's dry.
        No safe plan is longer.

        """,
    }
  })
}

test "the herd is brought near a booking that's dry" with scenarios {
  farm = opening(days: 4, start: "Far") + """
      cover 1900
    gate Far, Ridge
    gate Ridge, Home
    gate Home, Yard
    paddock Far
    paddock Ridge
    paddock Home
    paddock Yard
      water yes
      water no from 2027-03-03
      booked 2027-03-03
    """
  with_tool(() => {
    expect run_command("-", input: farm) == CommandResult {
      exit_code: 1,
      stdout: """
        Date        Paddock  Move        Cover before  Cover after  Residual
        2027-03-01  Ridge    from Far            1900         1800      1500
        2027-03-02  Home     from Ridge          1900         1800      1500

        Planned only 2 of 4 days. Water ran out on 2027-03-03.
        Yard is booked that day, but it's dry.
        No safe plan is longer.

        """,
    }
  })
}

test "the herd is brought near a booking that's bare" with scenarios {
  farm = opening(days: 3, start: "Far") + """
      cover 1900
    walk 2
    gate Far, Race
    gate Race, Home
    gate Home, Yard
    paddock Far
    lane Race
    paddock Home
    paddock Yard
      cover 1550
      booked 2027-03-02
    """
  with_tool(() => {
    expect run_command("-", input: farm) == CommandResult {
      exit_code: 1,
      stdout: """
        Date        Paddock  Move               Cover before  Cover after  Residual
        2027-03-01  Home     from Far via Race          1900         1800      1500

        Planned only 1 of 3 days. Grass ran out on 2027-03-02.
        Yard is booked that day, but it can't feed the herd and keep its residual.
        No safe plan is longer.

        """,
    }
  })
}

test "a feed isn't saved for a failing booking at the cost of a day" with scenarios {
  farm = opening(days: 4, start: "Yard") + """
      cover 1700
    gate Yard, Ridge
    paddock Ridge
      water no
    paddock Yard
      closed 2027-03-03 to 2027-03-03
      booked 2027-03-03
    """
  with_tool(() => {
    expect run_command("-", input: farm) == CommandResult {
      exit_code: 1,
      stdout: """
        Date        Paddock  Move  Cover before  Cover after  Residual
        2027-03-01  Yard     stay          1700         1600      1500
        2027-03-02  Yard     stay          1600         1500      1500

        Planned only 2 of 4 days. Grass ran out on 2027-03-03.
        Yard is booked that day, but it can't feed the herd and keep its residual, and it's closed.
        No safe plan is longer.

        """,
    }
  })
}

test "a paddock with one feed keeps the first of its two bookings" with scenarios {
  farm = opening(days: 5) + """
    gate Home, Yard
    paddock Home
      cover 2000
    paddock Yard
      cover 1600
      booked 2027-03-02
      booked 2027-03-04
    """
  with_tool(() => {
    expect run_command("- --effort 1000", input: farm) == CommandResult {
      exit_code: 1,
      stdout: """
        Date        Paddock  Move       Cover before  Cover after  Residual
        2027-03-01  Home     stay               2000         1900      1500
        2027-03-02  Yard     from Home          1600         1500      1500
        2027-03-03  Home     from Yard          1900         1800      1500

        Planned only 3 of 5 days. Grass ran out on 2027-03-04.
        Yard is booked that day, but it can't feed the herd and keep its residual.
        No safe plan is longer.

        """,
    }
  })
}

test "the way is blamed if the herd can't wait near a booking" with scenarios {
  farm = opening(days: 4) + """
    gate Home, Mid
    gate Mid, Yard
    paddock Home
      cover 1800
    paddock Mid
      cover 1600
      water yes
      water no from 2027-03-02
    paddock Yard
      cover 1700
      booked 2027-03-04
    """
  with_tool(() => {
    expect run_command("-", input: farm) == CommandResult {
      exit_code: 1,
      stdout: """
        Date        Paddock  Move  Cover before  Cover after  Residual
        2027-03-01  Home     stay          1800         1700      1500
        2027-03-02  Home     stay          1700         1600      1500
        2027-03-03  Home     stay          1600         1500      1500

        Planned only 3 of 4 days. Access ran out on 2027-03-04.
        Yard is booked that day, but no gate leads there from Home.
        No safe plan is longer.

        """,
    }
  })
}
