// README.md's examples run as shown.
import server/scenarios { run_command }
import ./helpers { opening, with_tool }

const example: [u8] = embed "../../examples/spring.farm"
const readme: [u8] = embed "../../README.md"

test "README.md shows what the example prints" with scenarios {
  with_tool(() => {
    ran = run_command("-", input: example)
    expect ran.exit_code == 0
    for line in ran.stdout.lines() { expect readme.contains(line) }
  })
}

test "one way is shut by closing a lane, as README.md shows" with scenarios {
  crossing = """
    walk 2
    gate Home, Crossing
    gate Crossing, Ridge
    lane Crossing
      closed 2027-03-02 to 2027-03-02
    """
  expect readme.contains(crossing.replace("\n", "\n    "))
  farm = opening(days: 2) + "cover 1600\npaddock Home\npaddock Ridge\n{crossing}"
  with_tool(() => {
    expect run_command("-", input: farm).stdout.contains("Access ran out on 2027-03-02.")
    expect run_command("-", input: farm.replace("closed", "#")).exit_code == 0
  })
}
