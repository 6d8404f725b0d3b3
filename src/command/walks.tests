// Lanes, the limit on a walk, and the way that's printed.
import server/scenarios { CommandResult, run_command }
import ./helpers { opening, refusal, with_tool }

test "the herd walks along lanes to paddocks that no gate joins" with scenarios {
  farm = opening(days: 4) + """
    walk 3
    gate Home, Main Race
    gate Ridge, main race
    gate Main Race, Top Race
    gate Top Race, Top
    lane Main Race # past the shed
    paddock Home
      cover 1600
      water yes
      water no from 2027-03-02
    paddock Ridge
      cover 1700
      water yes
      water no from 2027-03-04
    Lane Top Race
    paddock Top
      cover 1600
    """
  with_tool(() => {
    expect run_command("-", input: farm) == CommandResult {
      stdout: """
        Date        Paddock  Move                                Cover before  Cover after  Residual
        2027-03-01  Home     stay                                        1600         1500      1500
        2027-03-02  Ridge    from Home via Main Race                     1700         1600      1500
        2027-03-03  Ridge    stay                                        1600         1500      1500
        2027-03-04  Top      from Ridge via Main Race, Top Race          1600         1500      1500

        Planned the whole period of 4 days.

        """,
    }
  })
}

test "the way is printed, and the limit is given when access runs out" with scenarios {
  farm = opening(days: 2) + """
    walk 3
    gate Home, Bare
    gate Bare, Dry
    gate Dry, Top
    paddock Home
      cover 1500
    paddock Bare
      cover 1200
    paddock Dry
      cover 2000
      water no
    paddock Top
      cover 1600
    paddock Island
      cover 2000
    """
  with_tool(() => {
    expect run_command("-", input: farm).stdout.contains("Top      from Home via Bare, Dry  ")
    for (walk, limit) in [(1, "1 gate"), (2, "2 gates"), (1000, "1000 gates")] {
      printed = run_command("-", input: farm.replace("walk 3", "walk {walk}")).stdout
      expect printed.contains("No open way of at most {limit} leads from ")
    }
  })
}

test "the way has the fewest paddocks, then the fewest gates, then the earlier place"
    with scenarios {
  farm = opening(days: 3) + """
    walk 4
    gate Home, Bare
    gate Bare, Far
    gate Home, Race
    gate Race, East
    gate Race, West
    gate East, Far
    gate West, Far
    gate Race, Loop
    gate Loop, East
    lane Loop
    lane West
      closed 2027-03-02 to 2027-03-02
    lane East
      closed 2027-03-03 to 2027-03-09
    lane Race
      closed 2027-03-03 to 2027-03-03
    paddock Home
      cover 1600
      water no
      water yes from 2027-03-02
    paddock Bare
      cover 1200
      water no
    paddock Far
      cover 1700
      water yes
      water no from 2027-03-02
      water yes from 2027-03-03
    """
  with_tool(() => {
    expect run_command("-", input: farm) == CommandResult {
      stdout: """
        Date        Paddock  Move                      Cover before  Cover after  Residual
        2027-03-01  Far      from Home via Race, West          1700         1600      1500
        2027-03-02  Home     from Far via East, Race           1600         1500      1500
        2027-03-03  Far      from Home via Bare                1600         1500      1500

        Planned the whole period of 3 days.

        """,
    }
  })
}

test "the herd passes through a paddock if the lanes are beyond the limit" with scenarios {
  farm = opening(days: 2) + """
    walk 2
    gate Home, Race
    gate Race, Track
    gate Track, Far
    gate Home, Middle
    gate Middle, Far
    lane Race
    lane Track
    paddock Home
      cover 1500
    paddock Middle
      cover 1480
      growth 60
    paddock Far
      cover 1600
    """
  with_tool(() => {
    expect run_command("-", input: farm) == CommandResult {
      stdout: """
        Date        Paddock  Move                  Cover before  Cover after  Residual
        2027-03-01  Far      from Home via Middle          1600         1500      1500
        2027-03-02  Middle   from Far                      1600         1500      1500

        Planned the whole period of 2 days.

        """,
    }
  })
}

test "a lane is refused without a walk line, or with a paddock's facts" with scenarios {
  farm = opening(days: 2) + """
    gate Home, Race
    gate Race, Ridge
    paddock Home
      cover 2000
    paddock Ridge
      cover 2000
    lane Race
    """
  with_tool(() => {
    expect run_command("-", input: farm)
      == refusal("the file has no walk line, which it needs if it has a lane")
    expect run_command("-", input: "walk 2\n{farm}\n  water no")
      == refusal("line 17: a lane has only closed lines, but found \"water\"")
  })
}
