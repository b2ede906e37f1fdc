// How a command ends if all isn't well. README.md says when each exit code is given.
import io

pub const needs_attention: u8 = 1
const not_started: u8 = 2
pub const output_lost: u8 = 3

// A reason to stop, with a message for the operator.
pub data Stop { exit_code: u8 = not_started, message: Text }

// Writes to standard output, or stops with `if_lost` and the cause.
pub fn print(text: Str, if_lost: Str) {
  io.write_stdout(text) catch e {
    fail Stop { exit_code: output_lost, message: "{if_lost}: {e}" }
  }
}

// `done` says what the command did, for an operator who doesn't get its summary.
pub fn print_summary(summary: Str, done: Str) { print(summary, "{done}, but the summary was lost") }
