// What --help says.
import server/scenarios { run_command }
import /src/main { with_tool }

test "the help gives the limits" with scenarios {
  with_tool(() => {
    help = run_command("--help").stdout
    expect help.contains("at most 100,000 cookies, and 500,000 rings")
    for (option, range) in [("--rings", "(0 to 100)"), ("--rounds", "(0 to 1000)")] {
      expect help.lines().any(line => line.trim().starts_with(option) and line.contains(range))
    }
  })
}

test "the help gives the label's options" with scenarios {
  with_tool(() => {
    help = run_command("--help").stdout
    expect help.contains("--label SHAPE") and help.contains("--label-at X,Y")
  })
}

test "the help shows how a size names its topping" with scenarios {
  with_tool(() => {
    expect run_command("--help").stdout.contains("COUNTxDIAMETER:TOPPING, as in 7x60:chocolate")
  })
}
