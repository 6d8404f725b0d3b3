// Shutting off the whole farm's water.
import server/scenarios { CommandResult, run_command }
import ./helpers { opening, refusal, with_tool }

fn unsettled(line: Int, name: Str, date: Str) -> CommandResult {
  refusal(
    "line {line}: the farm's water is shut off from {date}, but paddock \"{name}\" may have a "
      + "supply of its own. Write \"water yes from {date}\" or \"water no from {date}\" under that "
      + "paddock to settle it"
  )
}

test "a paddock's older water line can't override a farm-wide shut-off" with scenarios {
  trough_repair = opening(days: 4, start: "Ridge") + """
      water no from 2027-03-03
    paddock Ridge
      cover 2000
      water yes
      water no from 2027-03-10
    """
  before_the_period = opening(days: 4, start: "Ridge") + """
      water no from 2027-02-20
    paddock Ridge
      cover 2000
      water yes from 2027-02-19
    """
  with_tool(() => {
    expect run_command("-", input: trough_repair) == unsettled(10, "Ridge", "2027-03-03")
    expect run_command("-", input: before_the_period) == unsettled(10, "Ridge", "2027-02-20")
  })
}

test "the first unsettled paddock is named, with its own earliest shut-off" with scenarios {
  farm = opening(days: 4, start: "Ridge", water: "no from 2027-03-04") + """
      water no from 2027-02-20
      water yes from 2027-03-02
    paddock Ridge
      cover 2000
      water yes from 2027-02-25
    paddock Bore
      cover 2000
      water yes
    """
  with_tool(() => {
    expect run_command("-", input: farm) == unsettled(11, "Ridge", "2027-03-04")
  })
}

test "a paddock's own line for the day of a shut-off settles it" with scenarios {
  farm = opening(days: 4, start: "Ridge") + """
      water no from 2027-03-03
    gate Ridge, Bore
    paddock Ridge
      cover 1700
      water yes
      water no from 2027-03-03
    paddock Bore
      cover 1700
      water yes
      water yes from 2027-03-03
    """
  with_tool(() => {
    expect run_command("-", input: farm) == CommandResult {
      stdout: """
        Date        Paddock  Move        Cover before  Cover after  Residual
        2027-03-01  Ridge    stay                1700         1600      1500
        2027-03-02  Ridge    stay                1600         1500      1500
        2027-03-03  Bore     from Ridge          1700         1600      1500
        2027-03-04  Bore     stay                1600         1500      1500

        Planned the whole period of 4 days.

        """,
    }
  })
}

test "a paddock's own lines replace growth, and shut-offs outside the period" with scenarios {
  farm = opening(days: 3, start: "Ridge", growth: 50, water: "no") + """
      growth 0 from 2027-03-02
      water no from 2027-02-10
      water yes from 2027-03-01
      water no from 2027-03-04
    gate Ridge, Hay
    paddock Ridge
      cover 1770
      growth 10
      water yes
    paddock Hay
      cover 4000
      water no
    """
  with_tool(() => {
    expect run_command("-", input: farm) == CommandResult {
      stdout: """
        Date        Paddock  Move  Cover before  Cover after  Residual
        2027-03-01  Ridge    stay          1780         1680      1500
        2027-03-02  Ridge    stay          1690         1590      1500
        2027-03-03  Ridge    stay          1600         1500      1500

        Planned the whole period of 3 days.

        """,
    }
  })
}
