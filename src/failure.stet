// The ways that a run can end early, and their exit codes.
import io
import system

// Each case holds the message for the user.
pub type Failure = bad_input(Text) | lost_output(Text)

// Prints the message, and returns the exit code.
pub fn Failure.report(self) -> u8 {
  match self {
    :bad_input(message) => io.report(2, "loopflow: {system.unquoted_line(message)}")
    :lost_output(message) => io.report(3, "loopflow: {system.unquoted_line(message)}")
  }
}
