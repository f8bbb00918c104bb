// Two messages that need to say more than the libraries' own do.
import cli
import io
import ./commands { Command }
import ./indexes { max_exponent }

// The command line's own reader leaves out the limit if K is too long for an Int.
pub fn with_exponent_limit(take error: cli.Error) -> cli.Error {
  if error.reason is :invalid and error.name == "K" {
    return cli.invalid("bernoulli", "K must be 0 to {max_exponent}")
  }

  error
}

// The user keeps a table's lines, but a write can be cut anywhere, and half a line can look whole.
pub fn lost_output(command: Command, reason: io.Error) -> LogLine {
  if command is not :table(_) { return "the output is incomplete: {reason}" }
  "the output is incomplete: {reason}; drop a last line that has no newline"
}
