// The command's edges: its arguments, where a log comes from, and where the output goes. These run
// the real main on a simulated machine, as do reports.tests, stops.tests and drawn.tests.

import server/scenarios { CommandResult, run_command, start_command }

pub const office_log: Str = embed "../demo/office.log"

pub fn with_tool(scene: fn()) {
  scenarios.run(main, autostart: false, files: [("office.log", office_log)], scene)
}

test "the demo, from a file or from standard input" with scenarios {
  stdout = """
    station  airtime_us   share  deficit_us
          1        4040  47.57%         737
          2        4160  48.98%         857
          3         293   3.45%          50

    served: 1 2 2 2 3 3 1 2 2 2 2

    """
  with_tool(() => {
    expect run_command("office.log") == CommandResult { stdout }
    expect run_command(each("", "-"), input: office_log) == CommandResult { stdout }
  })
}

test "a file in a folder, with a byte-order mark, CR LF, comments and no last line break"
    with scenarios {
  log = "\u{feff}# Two laptops\r\nstation 10 300\r\nstation 9 300  # slow\r\n\r\n"
    + "\tactive 10\r\nactive 9\r\nnext\r\ntx 9 6000000 1500 1 20\r\n"
    + "next\r\ntx 10 54000000 1500 2 20\r\nnext"
  stdout = """
    station  airtime_us   share  deficit_us
          9        4040  84.71%        3140
         10         729  15.29%        -171

    served: 9 10 10

    """
  scenarios.run(main, autostart: false, files: [("logs/laptops.log", log)], () => {
    expect run_command("logs/laptops.log") == CommandResult { stdout }
  })
}

test "an empty log" with scenarios {
  stdout = "station  airtime_us  share  deficit_us\n\nserved:\n"
  with_tool(() => {
    expect run_command("", input: "") == CommandResult { stdout }
  })
}

test "a missing log, and help" with scenarios {
  with_tool(() => {
    name = each("x", "missing.log")
    expect run_command(name)
      == CommandResult { exit_code: 2, stderr: "airtime: \"{name}\": no such file or folder\n" }
    help = run_command("--help").stdout
    expect help.contains("station NUMBER QUANTUM_US") and help.contains("weight NUMBER WEIGHT")
    expect help.contains("leave NUMBER")
  })
}

test "the first request that finds unequal quanta gets a warning, and the same report"
    with scenarios {
  stdout = """
    station  airtime_us  share  deficit_us
          1           0      -        -600
          2           0      -       -1200

    served: 1 2 2

    """
  input = "station 1 300\nstation 2 600\nactive 1\nnext\nactive 2\nnext\nnext\n"
  with_tool(() => {
    outcome = run_command("", input: input)
    expect (outcome.exit_code, outcome.stdout) == (0, stdout)
    expect outcome.stderr.starts_with("airtime: line 6: warning: unequal_quanta")
    expect outcome.stderr.contains("equal quanta") and outcome.stderr.contains("weights")
    expect outcome.stderr.count("\n") == 1
  })
}

test "a reader that goes away ends the tool with 141" with scenarios {
  with_tool(() => {
    process = start_command("office.log")
    process.close_output()
    expect process.wait_for_exit(1m) == 141
  })
}
