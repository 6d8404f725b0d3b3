// For tests that run the real main on a simulated machine. Each other file here has one topic.
import server/scenarios { CommandResult }
import ../main

// Returns the first eight lines of a farm, which end under "every paddock". Unless other facts are
// given, a cover of 1600 holds one feed, and each 100 more holds another.
pub fn opening(
  days: Int,
  start: Str = "Home",
  appetite: Int = 100,
  area: Int = 1,
  residual: Int = 1500,
  growth: Int = 0,
  water: Str = "yes",
) -> Text {
  """
    period 2027-03-01 to 2027-03-{days.zero_pad(2)}
    appetite {appetite}
    start {start}
    every paddock
      area {area}
      residual {residual}
      growth {growth}
      water {water}

    """
}

// Home holds one feed. River Flat holds one too, and grows another by the third day.
pub const sample = opening(days: 3, residual: 1000) + """
  gate Home, River Flat
  paddock Home
    cover 1100
    growth 5
  paddock River Flat
    area 3
    cover 1050
    growth 0
    growth 20 from 2027-03-03
  """

pub fn with_tool(scene: fn()) {
  scenarios.run(main.main, autostart: false, files: [("farm", sample), ("empty", "")], scene)
}

pub fn refusal(message: Str) -> CommandResult {
  CommandResult { exit_code: 2, stderr: "graze: {message}\n" }
}
