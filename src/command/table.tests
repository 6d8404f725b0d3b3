// The day-by-day table, and its figures.
import server/scenarios { CommandResult, run_command, write_file }
import ./helpers { opening, sample, with_tool }

test "a whole plan is printed day by day" with scenarios {
  with_tool(() => {
    expect run_command("farm") == CommandResult {
      stdout: """
        Date        Paddock     Move       Cover before  Cover after  Residual
        2027-03-01  Home        stay               1105         1005      1000
        2027-03-02  River Flat  from Home          1050         1016      1000
        2027-03-03  River Flat  stay               1036         1003      1000

        Planned the whole period of 3 days.

        """,
    }
  })
}

test "covers are shown as finely as they were given, and rounded down" with scenarios {
  with_tool(() => {
    printed = run_command("-", input: sample.replace("residual 1000", "residual 999.95")).stdout
    expect printed.lines()[2].ends_with("1050.00      1016.66    999.95")
  })
}

test "the finest cover, residual or growth sets the decimal places" with scenarios {
  (given, finer, shown) = each(
    ("cover 1050", "cover 1050.5", "1105.0       1005.0    1000.0"),
    ("growth 20", "growth 20.0001", "1105.0000    1005.0000  1000.0000"),
    ("area 3", "area 3.25", "1105         1005      1000"),
  )
  with_tool(() => {
    expect run_command("-", input: sample.replace(given, finer)).stdout.lines()[1].ends_with(shown)
  })
}

test "growth in quarters is shown to two decimal places" with scenarios {
  farm = opening(days: 2) + "paddock Home\narea 3\ncover 1600.5\ngrowth 0.25"
  with_tool(() => {
    write_file("home.farm", farm)
    expect run_command("home.farm") == CommandResult {
      stdout: """
        Date        Paddock  Move  Cover before  Cover after  Residual
        2027-03-01  Home     stay       1600.75      1567.41   1500.00
        2027-03-02  Home     stay       1567.66      1534.33   1500.00

        Planned the whole period of 2 days.

        """,
    }
  })
}

const spring_farm: [u8] = embed "../../examples/spring.farm"

test "the larger example gets a whole plan" with scenarios {
  with_tool(() => {
    expect run_command("-", input: spring_farm) == CommandResult {
      stdout: """
        Date        Paddock     Move        Cover before  Cover after  Residual
        2027-03-01  Home        stay                2745         2145      1500
        2027-03-02  Home        stay                2190         1590      1500
        2027-03-03  Ridge       from Home           2735         2335      1500
        2027-03-04  Ridge       stay                2380         1980      1500
        2027-03-05  Ridge       stay                2025         1625      1500
        2027-03-06  Top         from Ridge          2550         2250      1600
        2027-03-07  Top         stay                2275         1975      1600
        2027-03-08  River Flat  from Top            3245         2902      1500
        2027-03-09  River Flat  stay                2932         2589      1500
        2027-03-10  River Flat  stay                2619         2276      1500
        2027-03-11  River Flat  stay                2306         1963      1500
        2027-03-12  River Flat  stay                1993         1650      1500

        Planned the whole period of 12 days.

        """,
    }
  })
}
