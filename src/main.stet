// The command line. It exits with 0 if the design passes, 1 if it fails and 2 if it can't be tried.
import cli
import io
import system
import ./assessment { Assessment, assess }
import ./choice { Choice }
import ./job { InvalidInput, Job, parse_job }
import ./report
import ./search { Goal, best_design }

// Sizes the piezoelectric strips that lift a braille cell's eight dots.
type Command =
  | design(job: cli.FileOrDash, Search)  // search the stock for the best design
  | check(job: cli.FileOrDash, Choice)   // solve and judge a design of your own

data Search {
  least: Goal = :ceramic,  // what to have as little of as possible
}

Command is cli.Cli
Search is cli.Cli { least as "--least" }

fn read_job(file: cli.FileOrDash) -> Job {
  bytes = io.reader_or_stdin(file.path()).read_all() catch e {
    fail InvalidInput { message: "{e.unquoted()}" }
  }

  text = bytes.utf8() else fail InvalidInput { message: "{file.text()}: isn't UTF-8" }
  parse_job(text) catch e { fail InvalidInput { message: "{file.text()}: {e.message}" } }
}

fn show(assessment: Assessment) -> u8 {
  claim (result == 0) == assessment.passes()

  Console.print(report.describe(assessment).trim_end())
  if assessment.passes() { 0 } else { 1 }
}

fn run(command: Command) -> u8 {
  // Every command ends with a report, and with that report's exit code.
  claim if succeeds { last show returned result }

  match command {
    :design(file, options) => {
      job = read_job(file)
      best = assess(job, best_design(job, options.least))
      if best.passes() {
        Console.print("Of the designs that pass, this has the least {options.least.label}.")
      } else {
        Console.print("No design passes. This one comes nearest.")
      }

      show(best)
    }
    :check(file, choice) => {
      job = read_job(file)
      show(assess(job, choice.design(job)))
    }
  }
}

fn main() -> u8 {
  command = cli.read<Command>("benders") catch e { return cli.report(e) }
  run(command) catch e { io.report(2, "benders: {system.unquoted_line(e.message)}") }
}
