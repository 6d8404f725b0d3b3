// What a short plan says has run out, on a day that isn't booked.
import server/scenarios { CommandResult, run_command }
import ./helpers { opening, sample, with_tool }

test "a short plan is printed with what ran out" with scenarios {
  one_day = """
    Date        Paddock  Move  Cover before  Cover after  Residual
    2027-03-01  Home     stay          1105         1005      1000

    Planned only 1 of 3 days.
    """
  (farm, reason) = each(
    (
      sample.replace("1050", "900"),
      "Grass ran out on 2027-03-02.\nNo paddock can feed the herd that day and keep its residual.",
    ),
    (
      "{sample}\nwater no",
      "Water ran out on 2027-03-02.\nThe only paddocks with enough grass are dry that day: River Flat.",
    ),
    (
      sample.replace("gate", "#"),
      "Access ran out on 2027-03-02.\n"
        + "No gate leads from Home to a paddock that has both grass and water that day: River Flat.",
    ),
  )
  with_tool(() => {
    expect run_command("-", input: farm)
      == CommandResult { exit_code: 1, stdout: "{one_day} {reason}\nNo safe plan is longer.\n" }
  })
}

test "when access runs out, only the paddocks with both grass and water are named" with scenarios {
  others = [
    "paddock Dry\narea 1\ncover 2000\ngrowth 0\nwater no",
    "paddock Bare\narea 1\ncover 1000\ngrowth 0",
    "paddock Hill\narea 1\ncover 2000\ngrowth 0",
  ].join("\n")
  with_tool(() => {
    printed = run_command("-", input: "{sample.replace("gate", "#")}\n{others}").stdout
    expect printed.contains("both grass and water that day: River Flat, Hill.\n")
  })
}

test "a closed paddock counts when water runs out, and isn't marked there" with scenarios {
  farm = opening(days: 1) + "paddock Home\ncover 1500\npaddock Hay\ncover 4000\nwater no\nclosed"
  with_tool(() => {
    expect run_command("-", input: farm).stdout.contains("are dry that day: Hay.\n")
  })
}

test "closed paddocks are marked among those that the herd can't reach" with scenarios {
  farm = opening(days: 3) + """
    walk 2
    gate Home, Race
    gate Race, Hay
    gate Hay, Back
    gate Race, Track
    gate Track, Far
    gate Home, Crop
    gate Crop, Corner
    lane Race
    lane Track
    paddock Home
      cover 1600
    paddock Hay
      cover 4000
      closed 2027-03-01 to 2027-03-02
    paddock Back
      cover 1500
    paddock Far
      cover 2000
    paddock Crop
      cover 3000
      water no
      closed
    paddock Corner
      cover 2000
    """
  with_tool(() => {
    expect run_command("-", input: farm) == CommandResult {
      exit_code: 1,
      stdout: """
        Date        Paddock  Move  Cover before  Cover after  Residual
        2027-03-01  Home     stay          1600         1500      1500

        Planned only 1 of 3 days. Access ran out on 2027-03-02.
        No open way of at most 2 gates leads from Home to a paddock that has both grass and water that day: Hay (closed), Far, Corner.
        No safe plan is longer.

        """,
    }
  })
}

test "grass runs out when a paddock stops growing" with scenarios {
  farm = opening(days: 5) + """
    gate Home, Ridge
    paddock Home
      cover 1700
    paddock Ridge
      cover 1450
      growth 0 from 2027-03-04
      growth 50 from 2027-02-01
    """
  with_tool(() => {
    expect run_command("-", input: farm) == CommandResult {
      exit_code: 1,
      stdout: """
        Date        Paddock  Move       Cover before  Cover after  Residual
        2027-03-01  Home     stay               1700         1600      1500
        2027-03-02  Home     stay               1600         1500      1500
        2027-03-03  Ridge    from Home          1600         1500      1500

        Planned only 3 of 5 days. Grass ran out on 2027-03-04.
        No paddock can feed the herd that day and keep its residual.
        No safe plan is longer.

        """,
    }
  })
}

test "water can run out on the first day, and then there's no table" with scenarios {
  farm = opening(days: 1) + """
    gate Home, Ridge
    paddock Home
      cover 1599
    paddock Ridge
      cover 1600
      water no
    paddock Far Hill
      cover 3000
      water no
    """
  with_tool(() => {
    expect run_command("-", input: farm) == CommandResult {
      exit_code: 1,
      stdout: """
        Planned only 0 of 1 day. Water ran out on 2027-03-01.
        The only paddocks with enough grass are dry that day: Ridge, Far Hill.
        No safe plan is longer.

        """,
    }
  })
}

test "access runs out when a dry paddock is in the way" with scenarios {
  farm = opening(days: 3) + """
    gate Home, Ridge
    gate Ridge, Top
    paddock Home
      cover 1600
    paddock Ridge
      cover 2000
      water no
    paddock Top
      cover 2000
    """
  with_tool(() => {
    expect run_command("-", input: farm) == CommandResult {
      exit_code: 1,
      stdout: """
        Date        Paddock  Move  Cover before  Cover after  Residual
        2027-03-01  Home     stay          1600         1500      1500

        Planned only 1 of 3 days. Access ran out on 2027-03-02.
        No gate leads from Home to a paddock that has both grass and water that day: Top.
        No safe plan is longer.

        """,
    }
  })
}
