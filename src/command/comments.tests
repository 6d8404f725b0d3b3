// Comments, and names that hold a #.
import server/scenarios { CommandResult, run_command }
import ./helpers { opening, refusal, with_tool }

const cut_name = "a name can't hold \"#\". For a comment, put a space before and after the \"#\""

test "a # can't cut a name short" with scenarios {
  two_lots = opening(days: 4) + """
    gate Home, Lot #2
    paddock Home
      cover 1700
    paddock Lot #1
      cover 2000
    """
  one_lot = opening(days: 4, start: "Lot# 2") + "paddock Lot\n  cover 2000\n"
  with_tool(() => {
    expect run_command("-", input: two_lots) == refusal("line 9: {cut_name}")
    expect run_command("-", input: two_lots.replace(" #2", "")) == refusal("line 12: {cut_name}")
    expect run_command("-", input: one_lot) == refusal("line 3: {cut_name}")
  })
}

test "a comment needs space around its # only after a name" with scenarios {
  farm = """
    #paddock Old
    period 2027-03-01 to 2027-03-02
    appetite 100#kg
    start Home\t#\tsince Friday
    gate Home, Lot 2 #\r
    every paddock #defaults
      area 1 #ha
      residual 1500
      growth 0
      water no
    paddock Home # was Lot #1
      cover 1600
      water yes
      water no from 2027-03-02
    paddock Lot 2
      cover 1600
      water yes
    """
  with_tool(() => {
    expect run_command("-", input: farm) == CommandResult {
      stdout: """
        Date        Paddock  Move       Cover before  Cover after  Residual
        2027-03-01  Home     stay               1600         1500      1500
        2027-03-02  Lot 2    from Home          1600         1500      1500

        Planned the whole period of 2 days.

        """,
    }
  })
}
