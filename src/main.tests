// These tests run the real main on a simulated machine.
import server/scenarios { CommandResult, run_command, start_command }

const office_log: Str = embed "../demo/office.log"

fn with_tool(scene: fn()) {
  scenarios.run(main, autostart: false, files: [("office.log", office_log)], scene)
}

fn stopped_with(message: Str) -> CommandResult {
  CommandResult { exit_code: 1, stderr: "airtime: {message}\n" }
}

test "the demo, from a file or from standard input" with scenarios {
  stdout = """
    station  airtime_us   share  deficit_us
          1        4040  47.57%         737
          2        4160  48.98%         857
          3         293   3.45%          50

    served: 1 2 2 2 3 3 1 2 2 2 2

    """
  with_tool(() => {
    expect run_command("office.log") == CommandResult { stdout }
    expect run_command(each("", "-"), input: office_log) == CommandResult { stdout }
  })
}

test "stations are listed by number, and a request with nobody active is a dash" with scenarios {
  stdout = """
    station  airtime_us  share  deficit_us
          9           0      -           0
         10           0      -          -5

    served: - 10

    """
  input = "station 10 5\r\nstation 9 5\r\nnext\r\nactive 10\r\nnext"
  with_tool(() => {
    expect run_command("", input: input) == CommandResult { stdout }
  })
}

test "an empty log" with scenarios {
  stdout = "station  airtime_us  share  deficit_us\n\nserved:\n"
  with_tool(() => {
    expect run_command("", input: "") == CommandResult { stdout }
  })
}

test "a line that can't be read stops the replay" with scenarios {
  with_tool(() => {
    expect run_command("", input: "# one\n\nidle\nnext\n")
      == stopped_with("line 3: expected idle NUMBER")
  })
}

test "each refusal stops the replay, and is named" with scenarios {
  most = u64.max_value()
  (line, refusal) = each(
    ("tx 1 0 1500 0 20", airtime.Refusal.zero_rate),
    ("tx 1 1 {most} 0 0", airtime.Refusal.charge_overflow),
    ("tx 1 1 0 0 {most}", airtime.Refusal.airtime_overflow),
    ("tx 1 1 0 0 {Int.max_value()}", airtime.Refusal.deficit_overflow),
    ("next", airtime.Refusal.refill_overflow),
    ("idle 2", airtime.Refusal.unknown_station),
    ("station 1 5", airtime.Refusal.duplicate_station),
  )
  with_tool(() => {
    expect run_command("", input: "station 1 {most}\nactive 1\ntx 1 1 0 0 1\n{line}\n")
      == stopped_with("line 4: {refusal.name}: {refusal.message}")
  })
}

test "a missing log, and help" with scenarios {
  with_tool(() => {
    expect run_command("x")
      == CommandResult { exit_code: 2, stderr: "airtime: \"x\": no such file or folder\n" }
    expect run_command("--help").stdout.contains("station NUMBER QUANTUM_US")
  })
}

test "a damaged log is replayed or refused, and never crashes" (position: u16, new_byte: u8?) {
  var input = copy office_log.bytes
  index = Int(position) % input.size
  if new_byte is some(byte) { input[index] = byte } else { input.truncate(index) }

  var replay = Replay.new()
  for line in input.split('\n') {
    {
      if capture.parse(line) is some(event) { replay.apply(event) }
    } catch _ {
      break
    }
  }

  expect replay.report().contains("served:")
}

test "a reader that goes away ends the tool with 141" with scenarios {
  with_tool(() => {
    process = start_command("office.log")
    process.close_output()
    expect process.wait_for_exit(1m) == 141
  })
}
