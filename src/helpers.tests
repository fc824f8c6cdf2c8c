// What the tests of the whole command share.

import server/scenarios { CommandResult, run_command }
import ./main { with_tool }

pub const huge: u64 = 1 << 62

// Frames of 8 Mbit/s with no retries or preamble, so that each is charged its size.
pub fn frames(number: u64, sizes: [u64]) -> Text {
  sizes.map(size => "tx {number} 8000000 {size} 0 0\n").join("")
}

pub fn expect_report(input: Str, report: Str, stderr: Str = "") {
  with_tool(() => {
    expect run_command("", input: input) == CommandResult { stdout: "{report}\n", stderr }
  })
}

pub fn expect_stop(input: Str, message: Str) {
  with_tool(() => {
    expect run_command("", input: input)
      == CommandResult { exit_code: 1, stderr: "airtime: {message}\n" }
  })
}
