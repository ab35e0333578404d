// Runs the real main on a simulated machine. The tests here are of printing and saving. The rest
// are in end_to_end/, which has a file for each subject, and their shared helpers in support/.
import server/scenarios { CommandResult, check_all_or_nothing, read_file, run_command }
import ./drawing { Drawing }

pub fn with_tool(scene: fn()) {
  scenarios.run(main, autostart: false, files: [("old.svg", "an older picture")], scene)
}

test "the same command prints or saves the same picture, and a seed changes it" with scenarios {
  with_tool(() => {
    printed = run_command("4x60 9x30 -s 3")
    expect printed.exit_code == 0 and printed.stdout.starts_with("<svg ")
    expect printed.stderr
      == "13 cells, all within 1% of their areas\nno neighbors have the same topping\n"
    expect run_command("4x60 9x30 -s 3 -o new.svg") == CommandResult { stderr: printed.stderr }
    expect read_file("new.svg") == printed.stdout
    expect run_command("4x60 9x30 -s 3 --seed 2").stdout != printed.stdout
  })
}

test "an order that's saved gets its report, and prints nothing" with scenarios {
  (order, line) = each(
    (
      "1x20 2x10 -s 2 -t rectangle:60x10 --rounds 0",
      "  cell 3 (size 20) is 26.97% too small: 292.1 mm², not 400.0",
    ),
    (
      "2x40:lemon -s 2 --label circle:100",
      "1 pair of neighbors has the same topping, which is unavoidable:",
    ),
    ("1x30 -t rectangle:300x0.05", "cell 1 is thin: 300.0 mm long and under 0.1 mm wide"),
  )
  with_tool(() => {
    result = run_command("{order} -o new.svg")
    expect result.exit_code == 0 and result.stdout == "" and result.stderr.lines().has(line)
    expect Drawing.read(read_file("new.svg") else panic("nothing was saved")).cookies.size > 0
  })
}

test "a picture that can't be saved is an error" with scenarios {
  with_tool(() => {
    result = run_command("2x40 -o missing/tray.svg")
    expect result.exit_code == 3 and result.stdout == "" and read_file("missing/tray.svg") is none
    expect result.stderr.starts_with("cookies: the picture wasn't written: ")
  })
}

test "whatever fails, the file holds the old picture or the new one" with scenarios {
  with_tool(() => check_all_or_nothing("1x40 -t polygon:3:10 -o old.svg"))
}
