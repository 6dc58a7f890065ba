// What the command writes to standard output and standard error.
import system
import ./stopping { Stop }

pub fn print_text(text: Str) {
  for line in text.lines() { Console.print(line) }
}

// Prints at once, even into a pipe, since a wait for a person or for the solver may follow.
pub fn show(text: Str) {
  print_text(text)
  if Stdout.flush() is :failed(_) { fail Stop(:lost_output, "output was lost") }
}

pub fn complain(message: Str) { Log.line("clerks: {system.unquoted_line(message)}") }
