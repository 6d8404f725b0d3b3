// README.md's examples run as shown.
import server/scenarios { run_command }
import ./helpers { opening, with_tool }

const small_farm: [u8] = embed "../../examples/small.farm"
const readme: [u8] = embed "../../README.md"

// Whether README.md has this command in a block of code, followed by just these lines.
fn shows(command: Str, lines: [Str]) -> Bool {
  block = lines.map(line => if line.is_empty() { "\n" } else { "    {line}\n" }).join("")
  readme.contains("    $ {command}\n{block}\n")
}

test "README.md shows a farm, and what the command prints for it" with scenarios {
  farm = small_farm.utf8() else panic("the example is text")
  expect shows("cat examples/small.farm", farm.lines())
  with_tool(() => {
    whole = run_command("-", input: farm)
    expect whole.exit_code == 0 and shows("tmp/graze examples/small.farm", whole.stdout.lines())
    short = run_command("-", input: farm.replace("03-05", "03-31"))
    expect shows(
      "sed 's/03-05/03-31/' examples/small.farm | tmp/graze - | tail -3",
      short.stdout.lines().last_items(3),
    )
  })
}

test "one way is shut by closing a lane, as README.md shows" with scenarios {
  crossing = """
    walk 2
    gate Home, Crossing
    gate Crossing, Ridge
    lane Crossing
      closed 2027-03-02 to 2027-03-02
    """
  expect readme.contains(crossing.replace("\n", "\n    "))
  farm = opening(days: 2) + "cover 1600\npaddock Home\npaddock Ridge\n{crossing}"
  with_tool(() => {
    expect run_command("-", input: farm).stdout.contains("Access ran out on 2027-03-02.")
    expect run_command("-", input: farm.replace("closed", "#")).exit_code == 0
  })
}
