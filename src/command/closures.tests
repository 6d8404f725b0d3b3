// Closed paddocks and lanes, and which place a closed or booked line belongs to.
import server/scenarios { CommandResult, run_command }
import ./helpers { opening, refusal, with_tool }

test "the herd leaves a closed starting paddock, and can't come back" with scenarios {
  farm = opening(days: 3) + """
    gate Home, Ridge
    paddock Home
      cover 2000
      closed 2027-03-01 to 2027-03-03
    paddock Ridge
      cover 1600
    """
  with_tool(() => {
    expect run_command("-", input: farm) == CommandResult {
      exit_code: 1,
      stdout: """
        Date        Paddock  Move       Cover before  Cover after  Residual
        2027-03-01  Ridge    from Home          1600         1500      1500

        Planned only 1 of 3 days. Access ran out on 2027-03-02.
        No open way of at most 1 gate leads from Ridge to a paddock that has both grass and water that day: Home (closed).
        No safe plan is longer.

        """,
    }
  })
}

test "the herd crosses a ford before it floods" with scenarios {
  farm = opening(days: 4) + """
    walk 2
    gate Home, Ford
    gate Ford, Island
    lane Ford
      closed 2027-03-03 to 2027-03-20
      closed 2027-02-01 to 2027-02-28
      closed 2027-03-04 to 2027-03-05
    paddock Home
      cover 1700
    paddock Island
      cover 1500
      growth 100
      closed 2027-02-25 to 2027-03-01
    """
  with_tool(() => {
    expect run_command("-", input: farm) == CommandResult {
      stdout: """
        Date        Paddock  Move                Cover before  Cover after  Residual
        2027-03-01  Home     stay                        1700         1600      1500
        2027-03-02  Island   from Home via Ford          1700         1600      1500
        2027-03-03  Island   stay                        1700         1600      1500
        2027-03-04  Island   stay                        1700         1600      1500

        Planned the whole period of 4 days.

        """,
    }
  })
}

const not_for_gates = "a gate can't be closed or booked. To shut one way, make it a lane and close "
  + "that. If this line is for a paddock or lane, move it above the gate"

test "a gate can't be closed or booked" with scenarios {
  closed = opening(days: 3) + """
      cover 1600
    paddock Home
    paddock Ridge
    paddock Top

    gate Home, Ridge
      closed 2027-03-02 to 2027-03-02
    gate Ridge, Top
    """
  booked = opening(days: 3) + """
      cover 1800
    paddock Yard
    paddock Home
    gate Home, Yard

    # the vet comes
    booked 2027-03-02
    """
  farm = each(closed, booked)
  with_tool(() => {
    expect run_command("-", input: farm) == refusal("line 15: {not_for_gates}")
  })
}

test "gates may stand among a paddock's other lines" with scenarios {
  farm = opening(days: 3) + """
      cover 1600
    paddock Home
      gate Home, Ridge
      cover 1700
      closed 2027-03-02 to 2027-03-02
    paddock Ridge
      booked 2027-03-02
      gate Ridge, Home
      cover 1600
    """
  with_tool(() => {
    expect run_command("-", input: farm) == CommandResult {
      stdout: """
        Date        Paddock  Move        Cover before  Cover after  Residual
        2027-03-01  Home     stay                1700         1600      1500
        2027-03-02  Ridge    from Home           1600         1500      1500
        2027-03-03  Home     from Ridge          1600         1500      1500

        Planned the whole period of 3 days.

        """,
    }
  })
}

test "a closed line straight after start belongs to the latest heading" with scenarios {
  farm = opening(days: 2).replace("start Home\n", "") + """
      cover 1600
    gate Home, Ridge
    paddock Home
    paddock Ridge
    start Home
    closed 2027-03-01 to 2027-03-01
    """
  with_tool(() => {
    expect run_command("-", input: farm) == CommandResult {
      stdout: """
        Date        Paddock  Move       Cover before  Cover after  Residual
        2027-03-01  Home     stay               1600         1500      1500
        2027-03-02  Ridge    from Home          1600         1500      1500

        Planned the whole period of 2 days.

        """,
    }
  })
}
