// What the host is told on standard error, and the exit code for each way that a run can stop.
import io
import system

pub const program_name = "gift-bingo"
const prefix = "{program_name}: "

pub table Fault | exit_code: u8 {
  bad_list      | 1  // a mistake in the gifts or the names
  unusable_path | 2  // a file that can't be read, a folder that exists, or a damaged game
  failed_write  | 3
}

// Why a run can't go on.
pub data Stop { fault: Fault, message: Text }

pub fn Stop.new(fault: Fault, message: Str) -> Stop { Stop { fault, message } }

// Prints the message as one line, and returns the exit code.
pub fn Stop.report(self) -> u8 {
  io.report(@fault.exit_code, "{system.unquoted_line(prefix)}{system.unquoted_line(@message)}")
}

// Prints a message that doesn't stop the run.
pub fn tell(message: Str) { io.print_error(prefix + message) }
