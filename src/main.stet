// The command line. It exits with 0 if the design passes, 1 if it fails and 2 if it can't be tried.
import cli
import io
import system
import ./assessment { Assessment, assess }
import ./choice { Choice }
import ./job { InvalidInput, Job, parse_job }
import ./report

// Sizes the piezoelectric strips that lift a braille cell's eight dots.
type Command =
  | check(job: cli.FileOrDash, Choice)  // solve and judge a design of your own

Command is cli.Cli

fn read_job(file: cli.FileOrDash) -> Job {
  bytes = io.reader_or_stdin(file.path()).read_all() catch e {
    fail InvalidInput { message: "{e.unquoted()}" }
  }

  text = bytes.utf8() else fail InvalidInput { message: "{file.text()}: isn't UTF-8" }
  parse_job(text) catch e { fail InvalidInput { message: "{file.text()}: {e.message}" } }
}

fn show(assessment: Assessment) -> u8 {
  claim (result == 0) == assessment.passes()

  Console.print(report.describe(assessment).trim_end())
  if assessment.passes() { 0 } else { 1 }
}

fn run(command: Command) -> u8 {
  match command {
    :check(file, choice) => {
      job = read_job(file)
      show(assess(job, choice.design(job)))
    }
  }
}

fn main() -> u8 {
  command = cli.read<Command>("benders") catch e { return cli.report(e) }
  run(command) catch e { io.report(2, "benders: {system.unquoted_line(e.message)}") }
}
