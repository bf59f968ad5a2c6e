// How a run ends.
import io

pub table Exit | code: u8 {
  done         | 0
  no_fit       | 1
  bad_input    | 2
  not_built    | 3
  mismatch     | 4
}

pub fn complain(exit: Exit, message: LogLine) -> u8 { io.report(exit.code, "advisor: {message}") }
