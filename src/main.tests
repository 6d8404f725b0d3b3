// These tests run the real main on a simulated machine. Those of one rule are in src/command/.
import server/scenarios { run_command, start_command }
import ./command/helpers { opening, refusal, sample, with_tool }
import ./model { Kind, draw_farm }

test "what's printed agrees with the model" with scenarios {
  model = draw_farm(each(0..100), each(Kind.all))
  with_tool(() => {
    ran = run_command("-", input: model.file())
    var route = List<Size>()
    for line in ran.stdout.lines().filter(line => line.starts_with("2027")) {
      words = line.words().list()
      at = Size(words[1][1..].to_int() else panic("the model's paddocks are numbered"))
      expect model.allows(route, at)
      route.push(at)
      expect words.join(" ") == model.row(route)
    }

    expect route.size == model.longest([])
    days = if model.days == 1 { "1 day" } else { "{model.days} days" }
    if route.size == model.days {
      expect ran.exit_code == 0 and ran.stdout.ends_with("Planned the whole period of {days}.\n")
    } else {
      expect ran.exit_code == 1
      expect ran.stdout.ends_with(
        "Planned only {route.size} of {days}. {model.shortage(route)}\nNo safe plan is longer.\n"
      )
    }
  })
}

test "bad input is refused, with no plan" with scenarios {
  with_tool(() => {
    expect run_command("x") == refusal("\"x\": no such file or folder")
    expect run_command("empty") == refusal("the file has no period line")
    expect run_command("-", input: sample.replace("area 3", "area 0"))
      == refusal("line 14: area has to be more than 0")
    expect run_command("-", input: [0xff]) == refusal("the file isn't UTF-8 text")
    expect run_command("farm --effort 0").exit_code == 2
    expect run_command("farm --effort 1001").exit_code == 2
    expect run_command("farm --effort 1000").exit_code == 0
    expect run_command("--help").stdout.contains("usage")
  })
}

test "a reader that goes away ends the tool with 141" with scenarios {
  with_tool(() => {
    process = start_command("farm")
    process.close_output()
    expect process.wait_for_exit(1m) == 141
  })
}

test "a paddock whose own growth begins late is refused" with scenarios {
  farm = opening(days: 3) + """
    paddock Home
      cover 2000
      growth 20 from 2027-03-02
    """
  with_tool(() => {
    expect run_command("-", input: farm)
      == refusal("line 9: paddock \"Home\" has no line for growth on 2027-03-01")
  })
}
