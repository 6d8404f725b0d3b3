// These tests run the real main on a simulated machine. Those of one rule are in src/command/.
import server/scenarios { CommandResult, run_command, start_command }
import ./command/helpers { opening, refusal, sample, with_tool }
import ./model { Kind, draw_farm }

test "what's printed agrees with the model" with scenarios {
  model = draw_farm(each(0..100), each(Kind.all))
  with_tool(() => {
    ran = run_command("-", input: model.file())
    var route = List<Size>()
    for line in ran.stdout.lines().filter(line => line.starts_with("2027")) {
      words = line.words().list()
      at = Size(words[1][1..].to_int() else panic("the model's paddocks are numbered"))
      expect model.allows(route, at)
      route.push(at)
      expect words.join(" ") == model.row(route)
    }

    expect route.size == model.longest([])
    days = if model.days == 1 { "1 day" } else { "{model.days} days" }
    if route.size == model.days {
      expect ran.exit_code == 0 and ran.stdout.ends_with("Planned the whole period of {days}.\n")
    } else {
      expect ran.exit_code == 1
      expect ran.stdout.ends_with(
        "Planned only {route.size} of {days}. {model.shortage(route)}\nNo safe plan is longer.\n"
      )
    }
  })
}

test "bad input is refused, with no plan" with scenarios {
  with_tool(() => {
    expect run_command("x") == refusal("\"x\": no such file or folder")
    expect run_command("empty") == refusal("the file has no period line")
    expect run_command("-", input: sample.replace("area 3", "area 0"))
      == refusal("line 14: area has to be more than 0")
    expect run_command("-", input: [0xff]) == refusal("the file isn't UTF-8 text")
    expect run_command("farm --effort 0").exit_code == 2
    expect run_command("farm --effort 1001").exit_code == 2
    expect run_command("farm --effort 1000").exit_code == 0
    expect run_command("--help").stdout.contains("usage")
  })
}

test "a reader that goes away ends the tool with 141" with scenarios {
  with_tool(() => {
    process = start_command("farm")
    process.close_output()
    expect process.wait_for_exit(1m) == 141
  })
}

test "the herd leaves a closed starting paddock, and can't come back" with scenarios {
  farm = opening(days: 3) + """
    gate Home, Ridge
    paddock Home
      cover 2000
      closed 2027-03-01 to 2027-03-03
    paddock Ridge
      cover 1600
    """
  with_tool(() => {
    expect run_command("-", input: farm) == CommandResult {
      exit_code: 1,
      stdout: """
        Date        Paddock  Move       Cover before  Cover after  Residual
        2027-03-01  Ridge    from Home          1600         1500      1500

        Planned only 1 of 3 days. Access ran out on 2027-03-02.
        No open way of at most 1 gate leads from Ridge to a paddock that has both grass and water that day: Home (closed).
        No safe plan is longer.

        """,
    }
  })
}

test "the way is printed, and the limit is given when access runs out" with scenarios {
  farm = opening(days: 2) + """
    walk 3
    gate Home, Bare
    gate Bare, Dry
    gate Dry, Top
    paddock Home
      cover 1500
    paddock Bare
      cover 1200
    paddock Dry
      cover 2000
      water no
    paddock Top
      cover 1600
    paddock Island
      cover 2000
    """
  with_tool(() => {
    expect run_command("-", input: farm).stdout.contains("Top      from Home via Bare, Dry  ")
    for (walk, limit) in [(1, "1 gate"), (2, "2 gates"), (1000, "1000 gates")] {
      printed = run_command("-", input: farm.replace("walk 3", "walk {walk}")).stdout
      expect printed.contains("No open way of at most {limit} leads from ")
    }
  })
}

test "the herd walks along lanes to paddocks that no gate joins" with scenarios {
  farm = opening(days: 4) + """
    walk 3
    gate Home, Main Race
    gate Ridge, main race
    gate Main Race, Top Race
    gate Top Race, Top
    lane Main Race # past the shed
    paddock Home
      cover 1600
      water yes
      water no from 2027-03-02
    paddock Ridge
      cover 1700
      water yes
      water no from 2027-03-04
    Lane Top Race
    paddock Top
      cover 1600
    """
  with_tool(() => {
    expect run_command("-", input: farm) == CommandResult {
      stdout: """
        Date        Paddock  Move                                Cover before  Cover after  Residual
        2027-03-01  Home     stay                                        1600         1500      1500
        2027-03-02  Ridge    from Home via Main Race                     1700         1600      1500
        2027-03-03  Ridge    stay                                        1600         1500      1500
        2027-03-04  Top      from Ridge via Main Race, Top Race          1600         1500      1500

        Planned the whole period of 4 days.

        """,
    }
  })
}

test "the way has the fewest paddocks, then the fewest gates, then the earlier place"
    with scenarios {
  farm = opening(days: 3) + """
    walk 4
    gate Home, Bare
    gate Bare, Far
    gate Home, Race
    gate Race, East
    gate Race, West
    gate East, Far
    gate West, Far
    gate Race, Loop
    gate Loop, East
    lane Loop
    lane West
      closed 2027-03-02 to 2027-03-02
    lane East
      closed 2027-03-03 to 2027-03-09
    lane Race
      closed 2027-03-03 to 2027-03-03
    paddock Home
      cover 1600
      water no
      water yes from 2027-03-02
    paddock Bare
      cover 1200
      water no
    paddock Far
      cover 1700
      water yes
      water no from 2027-03-02
      water yes from 2027-03-03
    """
  with_tool(() => {
    expect run_command("-", input: farm) == CommandResult {
      stdout: """
        Date        Paddock  Move                      Cover before  Cover after  Residual
        2027-03-01  Far      from Home via Race, West          1700         1600      1500
        2027-03-02  Home     from Far via East, Race           1600         1500      1500
        2027-03-03  Far      from Home via Bare                1600         1500      1500

        Planned the whole period of 3 days.

        """,
    }
  })
}

test "the herd passes through a paddock if the lanes are beyond the limit" with scenarios {
  farm = opening(days: 2) + """
    walk 2
    gate Home, Race
    gate Race, Track
    gate Track, Far
    gate Home, Middle
    gate Middle, Far
    lane Race
    lane Track
    paddock Home
      cover 1500
    paddock Middle
      cover 1480
      growth 60
    paddock Far
      cover 1600
    """
  with_tool(() => {
    expect run_command("-", input: farm) == CommandResult {
      stdout: """
        Date        Paddock  Move                  Cover before  Cover after  Residual
        2027-03-01  Far      from Home via Middle          1600         1500      1500
        2027-03-02  Middle   from Far                      1600         1500      1500

        Planned the whole period of 2 days.

        """,
    }
  })
}

test "the herd crosses a ford before it floods" with scenarios {
  farm = opening(days: 4) + """
    walk 2
    gate Home, Ford
    gate Ford, Island
    lane Ford
      closed 2027-03-03 to 2027-03-20
      closed 2027-02-01 to 2027-02-28
      closed 2027-03-04 to 2027-03-05
    paddock Home
      cover 1700
    paddock Island
      cover 1500
      growth 100
      closed 2027-02-25 to 2027-03-01
    """
  with_tool(() => {
    expect run_command("-", input: farm) == CommandResult {
      stdout: """
        Date        Paddock  Move                Cover before  Cover after  Residual
        2027-03-01  Home     stay                        1700         1600      1500
        2027-03-02  Island   from Home via Ford          1700         1600      1500
        2027-03-03  Island   stay                        1700         1600      1500
        2027-03-04  Island   stay                        1700         1600      1500

        Planned the whole period of 4 days.

        """,
    }
  })
}

test "a lane is refused without a walk line, or with a paddock's facts" with scenarios {
  farm = opening(days: 2) + """
    gate Home, Race
    gate Race, Ridge
    paddock Home
      cover 2000
    paddock Ridge
      cover 2000
    lane Race
    """
  with_tool(() => {
    expect run_command("-", input: farm)
      == refusal("the file has no walk line, which it needs if it has a lane")
    expect run_command("-", input: "walk 2\n{farm}\n  water no")
      == refusal("line 17: a lane has only closed lines, but found \"water\"")
  })
}

test "a booking that can't be kept ends the plan, though there's grass elsewhere" with scenarios {
  no_feed = "it can't feed the herd and keep its residual"
  (yard, shortage, faults) = each(
    ("cover 1599\ngate Home, Yard", "Grass", no_feed),
    ("cover 1600\ngate Home, Yard\nwater no", "Water", "it's dry"),
    ("cover 1600\nclosed\ngate Home, Yard", "Access", "it's closed"),
    ("cover 1600", "Access", "no gate leads there from Home"),
    ("cover 1600\nwalk 2", "Access", "no open way of at most 2 gates leads there from Home"),
    (
      "cover 0\nwater no\nclosed\ngate Home, Yard",
      "Grass",
      "{no_feed}, and it's dry, and it's closed",
    ),
    (
      "cover 0\nwater no\nclosed",
      "Grass",
      "{no_feed}, and it's dry, and it's closed, and no open way of at most 1 gate leads there from Home",
    ),
  )
  farm = opening(days: 3) + "paddock Home\ncover 2000\npaddock Yard\nbooked 2027-03-02\n{yard}"
  with_tool(() => {
    expect run_command("-", input: farm) == CommandResult {
      exit_code: 1,
      stdout: """
        Date        Paddock  Move  Cover before  Cover after  Residual
        2027-03-01  Home     stay          2000         1900      1500

        Planned only 1 of 3 days. {shortage} ran out on 2027-03-02.
        Yard is booked that day, but {faults}.
        No safe plan is longer.

        """,
    }
  })
}

test "a booked paddock's grass is saved for its days" with scenarios {
  farm = opening(days: 4, start: "Yard", appetite: 600, area: 2) + """
    gate Yard, Ridge
    paddock Yard
      cover 2100
      booked 2027-03-03 to 2027-03-04
    paddock Ridge
      cover 2100
    """
  with_tool(() => {
    expect run_command("-", input: farm) == CommandResult {
      stdout: """
        Date        Paddock  Move        Cover before  Cover after  Residual
        2027-03-01  Ridge    from Yard           2100         1800      1500
        2027-03-02  Ridge    stay                1800         1500      1500
        2027-03-03  Yard     from Ridge          2100         1800      1500
        2027-03-04  Yard     stay                1800         1500      1500

        Planned the whole period of 4 days.

        """,
    }
  })
}

test "the herd is brought near a booked paddock in time" with scenarios {
  farm = opening(days: 5, appetite: 600, area: 2, growth: 10) + """
    walk 2
    gate Home, Mid
    gate Mid, Race
    gate Race, Yard
    paddock Home
      cover 2100
    paddock Mid
      cover 2100
    paddock Yard
      cover 1800
      booked 2027-03-02  # the vet
    lane Race
    """
  with_tool(() => {
    expect run_command("-", input: farm) == CommandResult {
      stdout: """
        Date        Paddock  Move                Cover before  Cover after  Residual
        2027-03-01  Mid      from Home                   2110         1810      1500
        2027-03-02  Yard     from Mid via Race           1820         1520      1500
        2027-03-03  Mid      from Yard via Race          1830         1530      1500
        2027-03-04  Home     from Mid                    2140         1840      1500
        2027-03-05  Home     stay                        1850         1550      1500

        Planned the whole period of 5 days.

        """,
    }
  })
}

test "bookings may overlap, and count only within the period" with scenarios {
  farm = opening(days: 4, appetite: 600, area: 2) + """
    gate Home, Yard
    paddock Home
      cover 1800
      booked 2027-02-27
      booked 2027-03-05
    paddock Yard
      cover 2400
      booked 2027-02-26 to 2027-03-02
      booked 2027-03-02
      booked 2027-03-04 to 2027-03-09
    """
  with_tool(() => {
    expect run_command("-", input: farm) == CommandResult {
      stdout: """
        Date        Paddock  Move       Cover before  Cover after  Residual
        2027-03-01  Yard     from Home          2400         2100      1500
        2027-03-02  Yard     stay               2100         1800      1500
        2027-03-03  Home     from Yard          1800         1500      1500
        2027-03-04  Yard     from Home          1800         1500      1500

        Planned the whole period of 4 days.

        """,
    }
  })
}

test "the herd walks through a paddock from one booking to the next" with scenarios {
  farm = opening(days: 3, appetite: 600, area: 2) + """
    walk 2
    gate Home, Flat
    gate Flat, Yard
    paddock Home
      cover 1800
      booked 2027-03-02
    paddock Flat
      cover 1800
    paddock Yard
      cover 1800
      booked 2027-03-01
    """
  with_tool(() => {
    expect run_command("-", input: farm) == CommandResult {
      stdout: """
        Date        Paddock  Move                Cover before  Cover after  Residual
        2027-03-01  Yard     from Home via Flat          1800         1500      1500
        2027-03-02  Home     from Yard via Flat          1800         1500      1500
        2027-03-03  Flat     from Home                   1800         1500      1500

        Planned the whole period of 3 days.

        """,
    }
  })
}

test "a booking that clashes, is misplaced, runs backward or is misspelled is refused"
    with scenarios {
  farm = opening(days: 4, start: "Yard", appetite: 600, area: 2) + """
    gate Yard, Ridge
    paddock Yard
      cover 2100
    paddock Ridge
      cover 2100

    """
  ridge = "paddock Ridge"
  clashing = farm.replace("2100", "3000").replace(ridge, "booked 2027-03-01 to 2027-03-04\n{ridge}")
    + "booked 2027-03-04\nbooked 2027-03-02 to 2027-03-03"
  in_a_lane = farm.replace("gate Yard, Ridge", "walk 2\ngate Yard, Race\ngate Race, Ridge")
    + "lane Race\nbooked 2027-03-03"
  backward = farm.replace(ridge, "booked 2027-03-04 to 2027-03-03\n{ridge}")
  misspelled = farm.replace(ridge, "book 2027-03-03\n{ridge}")
  with_tool(() => {
    expect run_command("-", input: clashing)
      == refusal("more than one paddock is booked for 2027-03-02: Yard, Ridge")
    expect run_command("-", input: in_a_lane)
      == refusal("line 17: booked has to be under one paddock")
    expect run_command("-", input: backward)
      == refusal("line 12: the booking ends before it begins")
    expect run_command("-", input: misspelled) == refusal(
      "line 12: expected area, cover, residual, growth, water, closed or booked, but found \"book\""
    )
  })
}

const not_for_gates = "a gate can't be closed or booked. To shut one way, make it a lane and close "
  + "that. If this line is for a paddock or lane, move it above the gate"

test "a gate can't be closed or booked" with scenarios {
  closed = opening(days: 3) + """
      cover 1600
    paddock Home
    paddock Ridge
    paddock Top

    gate Home, Ridge
      closed 2027-03-02 to 2027-03-02
    gate Ridge, Top
    """
  booked = opening(days: 3) + """
      cover 1800
    paddock Yard
    paddock Home
    gate Home, Yard

    # the vet comes
    booked 2027-03-02
    """
  farm = each(closed, booked)
  with_tool(() => {
    expect run_command("-", input: farm) == refusal("line 15: {not_for_gates}")
  })
}

test "gates may stand among a paddock's other lines" with scenarios {
  farm = opening(days: 3) + """
      cover 1600
    paddock Home
      gate Home, Ridge
      cover 1700
      closed 2027-03-02 to 2027-03-02
    paddock Ridge
      booked 2027-03-02
      gate Ridge, Home
      cover 1600
    """
  with_tool(() => {
    expect run_command("-", input: farm) == CommandResult {
      stdout: """
        Date        Paddock  Move        Cover before  Cover after  Residual
        2027-03-01  Home     stay                1700         1600      1500
        2027-03-02  Ridge    from Home           1600         1500      1500
        2027-03-03  Home     from Ridge          1600         1500      1500

        Planned the whole period of 3 days.

        """,
    }
  })
}

test "a closed paddock doesn't hide that no way leads to its booking" with scenarios {
  farm = opening(days: 4) + """
      cover 3000
    walk 2
    gate Home, Race
    gate Race, Yard
    paddock Home
    lane Race
      closed
    paddock Yard
      closed 2027-03-03 to 2027-03-03
      booked 2027-03-03
    """
  with_tool(() => {
    expect run_command("-", input: farm) == CommandResult {
      exit_code: 1,
      stdout: """
        Date        Paddock  Move  Cover before  Cover after  Residual
        2027-03-01  Home     stay          3000         2900      1500
        2027-03-02  Home     stay          2900         2800      1500

        Planned only 2 of 4 days. Access ran out on 2027-03-03.
        Yard is booked that day, but it's closed, and no open way of at most 2 gates leads there from Home.
        No safe plan is longer.

        """,
    }
  })
}

test "a feed is saved for a booking that's dry, and only the water is blamed" with scenarios {
  farm = opening(days: 5, start: "Yard") + """
      cover 1800
    gate Yard, Ridge
    paddock Ridge
      water no
      water yes from 2027-03-03
    paddock Yard
      water yes
      water no from 2027-03-04
      booked 2027-03-04
    """
  with_tool(() => {
    expect run_command("-", input: farm) == CommandResult {
      exit_code: 1,
      stdout: """
        Date        Paddock  Move       Cover before  Cover after  Residual
        2027-03-01  Yard     stay               1800         1700      1500
        2027-03-02  Yard     stay               1700         1600      1500
        2027-03-03  Ridge    from Yard          1800         1700      1500

        Planned only 3 of 5 days. Water ran out on 2027-03-04.
        Yard is booked that day, but it's dry.
        No safe plan is longer.

        """,
    }
  })
}

test "the herd is brought near a booking that's dry" with scenarios {
  farm = opening(days: 4, start: "Far") + """
      cover 1900
    gate Far, Ridge
    gate Ridge, Home
    gate Home, Yard
    paddock Far
    paddock Ridge
    paddock Home
    paddock Yard
      water yes
      water no from 2027-03-03
      booked 2027-03-03
    """
  with_tool(() => {
    expect run_command("-", input: farm) == CommandResult {
      exit_code: 1,
      stdout: """
        Date        Paddock  Move        Cover before  Cover after  Residual
        2027-03-01  Ridge    from Far            1900         1800      1500
        2027-03-02  Home     from Ridge          1900         1800      1500

        Planned only 2 of 4 days. Water ran out on 2027-03-03.
        Yard is booked that day, but it's dry.
        No safe plan is longer.

        """,
    }
  })
}

test "the herd is brought near a booking that's bare" with scenarios {
  farm = opening(days: 3, start: "Far") + """
      cover 1900
    walk 2
    gate Far, Race
    gate Race, Home
    gate Home, Yard
    paddock Far
    lane Race
    paddock Home
    paddock Yard
      cover 1550
      booked 2027-03-02
    """
  with_tool(() => {
    expect run_command("-", input: farm) == CommandResult {
      exit_code: 1,
      stdout: """
        Date        Paddock  Move               Cover before  Cover after  Residual
        2027-03-01  Home     from Far via Race          1900         1800      1500

        Planned only 1 of 3 days. Grass ran out on 2027-03-02.
        Yard is booked that day, but it can't feed the herd and keep its residual.
        No safe plan is longer.

        """,
    }
  })
}

test "a feed isn't saved for a failing booking at the cost of a day" with scenarios {
  farm = opening(days: 4, start: "Yard") + """
      cover 1700
    gate Yard, Ridge
    paddock Ridge
      water no
    paddock Yard
      closed 2027-03-03 to 2027-03-03
      booked 2027-03-03
    """
  with_tool(() => {
    expect run_command("-", input: farm) == CommandResult {
      exit_code: 1,
      stdout: """
        Date        Paddock  Move  Cover before  Cover after  Residual
        2027-03-01  Yard     stay          1700         1600      1500
        2027-03-02  Yard     stay          1600         1500      1500

        Planned only 2 of 4 days. Grass ran out on 2027-03-03.
        Yard is booked that day, but it can't feed the herd and keep its residual, and it's closed.
        No safe plan is longer.

        """,
    }
  })
}
