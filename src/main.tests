// These tests run the real main on a simulated machine. Those of one rule are in src/command/.
import server/scenarios { CommandResult, run_command, start_command }
import ./command/helpers { opening, refusal, sample, with_tool }
import ./model { Kind, draw_farm }

test "what's printed agrees with the model" with scenarios {
  model = draw_farm(each(0..100), each(Kind.all))
  with_tool(() => {
    ran = run_command("-", input: model.file())
    var route = List<Size>()
    for line in ran.stdout.lines().filter(line => line.starts_with("2027")) {
      words = line.words().list()
      at = Size(words[1][1..].to_int() else panic("the model's paddocks are numbered"))
      expect model.allows(route, at)
      route.push(at)
      expect words.join(" ") == model.row(route)
    }

    expect route.size == model.longest([])
    days = if model.days == 1 { "1 day" } else { "{model.days} days" }
    if route.size == model.days {
      expect ran.exit_code == 0 and ran.stdout.ends_with("Planned the whole period of {days}.\n")
    } else {
      expect ran.exit_code == 1
      expect ran.stdout.ends_with(
        "Planned only {route.size} of {days}. {model.shortage(route)}\nNo safe plan is longer.\n"
      )
    }
  })
}

test "bad input is refused, with no plan" with scenarios {
  with_tool(() => {
    expect run_command("x") == refusal("\"x\": no such file or folder")
    expect run_command("empty") == refusal("the file has no period line")
    expect run_command("-", input: sample.replace("area 3", "area 0"))
      == refusal("line 14: area has to be more than 0")
    expect run_command("-", input: [0xff]) == refusal("the file isn't UTF-8 text")
    expect run_command("farm --effort 0").exit_code == 2
    expect run_command("farm --effort 1001").exit_code == 2
    expect run_command("farm --effort 1000").exit_code == 0
    expect run_command("--help").stdout.contains("usage")
  })
}

test "a reader that goes away ends the tool with 141" with scenarios {
  with_tool(() => {
    process = start_command("farm")
    process.close_output()
    expect process.wait_for_exit(1m) == 141
  })
}

test "a booking that can't be kept ends the plan, though there's grass elsewhere" with scenarios {
  no_feed = "it can't feed the herd and keep its residual"
  (yard, shortage, faults) = each(
    ("cover 1599\ngate Home, Yard", "Grass", no_feed),
    ("cover 1600\ngate Home, Yard\nwater no", "Water", "it's dry"),
    ("cover 1600\nclosed\ngate Home, Yard", "Access", "it's closed"),
    ("cover 1600", "Access", "no gate leads there from Home"),
    ("cover 1600\nwalk 2", "Access", "no open way of at most 2 gates leads there from Home"),
    (
      "cover 0\nwater no\nclosed\ngate Home, Yard",
      "Grass",
      "{no_feed}, and it's dry, and it's closed",
    ),
    (
      "cover 0\nwater no\nclosed",
      "Grass",
      "{no_feed}, and it's dry, and it's closed, and no open way of at most 1 gate leads there from Home",
    ),
  )
  farm = opening(days: 3) + "paddock Home\ncover 2000\npaddock Yard\nbooked 2027-03-02\n{yard}"
  with_tool(() => {
    expect run_command("-", input: farm) == CommandResult {
      exit_code: 1,
      stdout: """
        Date        Paddock  Move  Cover before  Cover after  Residual
        2027-03-01  Home     stay          2000         1900      1500

        Planned only 1 of 3 days. {shortage} ran out on 2027-03-02.
        Yard is booked that day, but {faults}.
        No safe plan is longer.

        """,
    }
  })
}

test "a booked paddock's grass is saved for its days" with scenarios {
  farm = opening(days: 4, start: "Yard", appetite: 600, area: 2) + """
    gate Yard, Ridge
    paddock Yard
      cover 2100
      booked 2027-03-03 to 2027-03-04
    paddock Ridge
      cover 2100
    """
  with_tool(() => {
    expect run_command("-", input: farm) == CommandResult {
      stdout: """
        Date        Paddock  Move        Cover before  Cover after  Residual
        2027-03-01  Ridge    from Yard           2100         1800      1500
        2027-03-02  Ridge    stay                1800         1500      1500
        2027-03-03  Yard     from Ridge          2100         1800      1500
        2027-03-04  Yard     stay                1800         1500      1500

        Planned the whole period of 4 days.

        """,
    }
  })
}

test "the herd is brought near a booked paddock in time" with scenarios {
  farm = opening(days: 5, appetite: 600, area: 2, growth: 10) + """
    walk 2
    gate Home, Mid
    gate Mid, Race
    gate Race, Yard
    paddock Home
      cover 2100
    paddock Mid
      cover 2100
    paddock Yard
      cover 1800
      booked 2027-03-02  # the vet
    lane Race
    """
  with_tool(() => {
    expect run_command("-", input: farm) == CommandResult {
      stdout: """
        Date        Paddock  Move                Cover before  Cover after  Residual
        2027-03-01  Mid      from Home                   2110         1810      1500
        2027-03-02  Yard     from Mid via Race           1820         1520      1500
        2027-03-03  Mid      from Yard via Race          1830         1530      1500
        2027-03-04  Home     from Mid                    2140         1840      1500
        2027-03-05  Home     stay                        1850         1550      1500

        Planned the whole period of 5 days.

        """,
    }
  })
}

test "bookings may overlap, and count only within the period" with scenarios {
  farm = opening(days: 4, appetite: 600, area: 2) + """
    gate Home, Yard
    paddock Home
      cover 1800
      booked 2027-02-27
      booked 2027-03-05
    paddock Yard
      cover 2400
      booked 2027-02-26 to 2027-03-02
      booked 2027-03-02
      booked 2027-03-04 to 2027-03-09
    """
  with_tool(() => {
    expect run_command("-", input: farm) == CommandResult {
      stdout: """
        Date        Paddock  Move       Cover before  Cover after  Residual
        2027-03-01  Yard     from Home          2400         2100      1500
        2027-03-02  Yard     stay               2100         1800      1500
        2027-03-03  Home     from Yard          1800         1500      1500
        2027-03-04  Yard     from Home          1800         1500      1500

        Planned the whole period of 4 days.

        """,
    }
  })
}

test "the herd walks through a paddock from one booking to the next" with scenarios {
  farm = opening(days: 3, appetite: 600, area: 2) + """
    walk 2
    gate Home, Flat
    gate Flat, Yard
    paddock Home
      cover 1800
      booked 2027-03-02
    paddock Flat
      cover 1800
    paddock Yard
      cover 1800
      booked 2027-03-01
    """
  with_tool(() => {
    expect run_command("-", input: farm) == CommandResult {
      stdout: """
        Date        Paddock  Move                Cover before  Cover after  Residual
        2027-03-01  Yard     from Home via Flat          1800         1500      1500
        2027-03-02  Home     from Yard via Flat          1800         1500      1500
        2027-03-03  Flat     from Home                   1800         1500      1500

        Planned the whole period of 3 days.

        """,
    }
  })
}

test "a booking that clashes, is misplaced, runs backward or is misspelled is refused"
    with scenarios {
  farm = opening(days: 4, start: "Yard", appetite: 600, area: 2) + """
    gate Yard, Ridge
    paddock Yard
      cover 2100
    paddock Ridge
      cover 2100

    """
  ridge = "paddock Ridge"
  clashing = farm.replace("2100", "3000").replace(ridge, "booked 2027-03-01 to 2027-03-04\n{ridge}")
    + "booked 2027-03-04\nbooked 2027-03-02 to 2027-03-03"
  in_a_lane = farm.replace("gate Yard, Ridge", "walk 2\ngate Yard, Race\ngate Race, Ridge")
    + "lane Race\nbooked 2027-03-03"
  backward = farm.replace(ridge, "booked 2027-03-04 to 2027-03-03\n{ridge}")
  misspelled = farm.replace(ridge, "book 2027-03-03\n{ridge}")
  with_tool(() => {
    expect run_command("-", input: clashing)
      == refusal("more than one paddock is booked for 2027-03-02: Yard, Ridge")
    expect run_command("-", input: in_a_lane)
      == refusal("line 17: booked has to be under one paddock")
    expect run_command("-", input: backward)
      == refusal("line 12: the booking ends before it begins")
    expect run_command("-", input: misspelled) == refusal(
      "line 12: expected area, cover, residual, growth, water, closed or booked, but found \"book\""
    )
  })
}

test "a closed paddock doesn't hide that no way leads to its booking" with scenarios {
  farm = opening(days: 4) + """
      cover 3000
    walk 2
    gate Home, Race
    gate Race, Yard
    paddock Home
    lane Race
      closed
    paddock Yard
      closed 2027-03-03 to 2027-03-03
      booked 2027-03-03
    """
  with_tool(() => {
    expect run_command("-", input: farm) == CommandResult {
      exit_code: 1,
      stdout: """
        Date        Paddock  Move  Cover before  Cover after  Residual
        2027-03-01  Home     stay          3000         2900      1500
        2027-03-02  Home     stay          2900         2800      1500

        Planned only 2 of 4 days. Access ran out on 2027-03-03.
        Yard is booked that day, but it's closed, and no open way of at most 2 gates leads there from Home.
        No safe plan is longer.

        """,
    }
  })
}

test "a feed is saved for a booking that's dry, and only the water is blamed" with scenarios {
  farm = opening(days: 5, start: "Yard") + """
      cover 1800
    gate Yard, Ridge
    paddock Ridge
      water no
      water yes from 2027-03-03
    paddock Yard
      water yes
      water no from 2027-03-04
      booked 2027-03-04
    """
  with_tool(() => {
    expect run_command("-", input: farm) == CommandResult {
      exit_code: 1,
      stdout: """
        Date        Paddock  Move       Cover before  Cover after  Residual
        2027-03-01  Yard     stay               1800         1700      1500
        2027-03-02  Yard     stay               1700         1600      1500
        2027-03-03  Ridge    from Yard          1800         1700      1500

        Planned only 3 of 5 days. Water ran out on 2027-03-04.
        Yard is booked that day, but it's dry.
        No safe plan is longer.

        """,
    }
  })
}

test "the herd is brought near a booking that's dry" with scenarios {
  farm = opening(days: 4, start: "Far") + """
      cover 1900
    gate Far, Ridge
    gate Ridge, Home
    gate Home, Yard
    paddock Far
    paddock Ridge
    paddock Home
    paddock Yard
      water yes
      water no from 2027-03-03
      booked 2027-03-03
    """
  with_tool(() => {
    expect run_command("-", input: farm) == CommandResult {
      exit_code: 1,
      stdout: """
        Date        Paddock  Move        Cover before  Cover after  Residual
        2027-03-01  Ridge    from Far            1900         1800      1500
        2027-03-02  Home     from Ridge          1900         1800      1500

        Planned only 2 of 4 days. Water ran out on 2027-03-03.
        Yard is booked that day, but it's dry.
        No safe plan is longer.

        """,
    }
  })
}

test "the herd is brought near a booking that's bare" with scenarios {
  farm = opening(days: 3, start: "Far") + """
      cover 1900
    walk 2
    gate Far, Race
    gate Race, Home
    gate Home, Yard
    paddock Far
    lane Race
    paddock Home
    paddock Yard
      cover 1550
      booked 2027-03-02
    """
  with_tool(() => {
    expect run_command("-", input: farm) == CommandResult {
      exit_code: 1,
      stdout: """
        Date        Paddock  Move               Cover before  Cover after  Residual
        2027-03-01  Home     from Far via Race          1900         1800      1500

        Planned only 1 of 3 days. Grass ran out on 2027-03-02.
        Yard is booked that day, but it can't feed the herd and keep its residual.
        No safe plan is longer.

        """,
    }
  })
}

test "a feed isn't saved for a failing booking at the cost of a day" with scenarios {
  farm = opening(days: 4, start: "Yard") + """
      cover 1700
    gate Yard, Ridge
    paddock Ridge
      water no
    paddock Yard
      closed 2027-03-03 to 2027-03-03
      booked 2027-03-03
    """
  with_tool(() => {
    expect run_command("-", input: farm) == CommandResult {
      exit_code: 1,
      stdout: """
        Date        Paddock  Move  Cover before  Cover after  Residual
        2027-03-01  Yard     stay          1700         1600      1500
        2027-03-02  Yard     stay          1600         1500      1500

        Planned only 2 of 4 days. Grass ran out on 2027-03-03.
        Yard is booked that day, but it can't feed the herd and keep its residual, and it's closed.
        No safe plan is longer.

        """,
    }
  })
}
