// The command line. It exits with 0 if the design passes, 1 if it fails and 2 if it can't be tried.
import cli
import io
import system
import ./assessment { Assessment, assess }
import ./choice { Choice }
import ./input { InvalidInput }
import ./job { Job, parse_job }
import ./material { Kind }
import ./order { Order, parse_order }
import ./quote { Quote, cheapest_purchase, quote_for }
import ./ranking { Goal }
import ./report
import ./search { assess_best }
import ./trial { Trial }

// Sizes the piezoelectric strips that lift a braille cell's eight dots.
type Command =
  | design(job: cli.FileOrDash, Search, Trial)          // search the stock for the best design
  | check(job: cli.FileOrDash, Choice, Pricing, Trial)  // solve and judge a design of your own

data Search {
  least: Goal?,      // what to have least of: ceramic by default, or cost with --order
  order: cli.File?,  // choose a design that can be cut from the sheets in this file, and price it
} where least != :cost or order is not none, "--least cost needs --order"

data Pricing {
  order: cli.File?,  // price a whole display from the sheets in this file, and plan its cutting
}

Command is cli.Cli
Search is cli.Cli { least as "--least", order as "--order FILE" }
Pricing is cli.Cli { order as "--order FILE" }

// Reads standard input if there's no path.
fn read_text(path: Path?, name: Str) -> Text {
  bytes = io.reader_or_stdin(path).read_all() catch e {
    fail InvalidInput { message: "{e.unquoted()}" }
  }

  bytes.into_text() else fail InvalidInput { message: "{name}: isn't UTF-8" }
}

fn read_job(file: cli.FileOrDash) -> Job {
  text = read_text(file.path(), file.text())
  parse_job(text) catch e { fail InvalidInput { message: "{file.text()}: {e.message}" } }
}

fn read_order(file: cli.File, job: Job) -> Order {
  text = read_text(file.path(), file.text())
  parse_order(text, job) catch e { fail InvalidInput { message: "{file.text()}: {e.message}" } }
}

// Returns none if there's no order or the design fails. Fails if it passes but can't be cut.
fn sheets_to_order(assessment: Assessment, order: Order?) -> Quote? {
  from assessment, order

  claim if succeeds {
    (result is not none) == (assessment.passes() and order is not none)
  }

  claim if succeeds and result is some(sheets) { sheets.is_for(assessment.job, assessment.design) }

  if not assessment.passes() { return none }
  (job, design, given) = (assessment.job, assessment.design, try order)
  if quote_for(job, given, design) is some(quote) { return quote }

  uncut = Kind.all.filter(kind => cheapest_purchase(job, given, design, kind) is none)
  names = uncut.map(kind => "the {kind.name} ({report.stock(design, kind)})")
  fail InvalidInput { message: "no listed sheet fits {names.join(" or ")}" }
}

fn show(assessment: Assessment, quote: Quote?) -> u8 {
  proved require if quote is some(sheets) {
    assessment.passes() and sheets.is_for(assessment.job, assessment.design)
  }

  claim (result == 0) == assessment.passes()

  Console.print(report.describe(assessment).trim_end())
  if quote is some(sheets) {
    Console.print("\n{report.describe_order(assessment, sheets)}")
  }

  if assessment.passes() { 0 } else { 1 }
}

spec fn Command.trial(self) -> Trial {
  match self {
    :design(_, _, trial) | :check(_, _, _, trial) => trial
  }
}

fn run(command: Command) -> u8 {
  // Every command that isn't refused ends with a report, and with that report's exit code.
  claim if succeeds { last show returned result }

  // The strips that are judged, and so cut and priced, are the job file's with the command's
  // figures.
  claim before show(assessment, _) {
    last read_job returned filed and command.trial().turns(filed, assessment.job)
  }

  match command {
    :design(file, options, trial) => {
      job = trial.apply(read_job(file))
      order = options.order.map(order_file => read_order(order_file, job))
      goal: Goal = options.least else if order is none { :ceramic } else { :cost }
      best = assess_best(job, goal, order)
      quote = sheets_to_order(best, order) catch _ {
        fail InvalidInput { message: "no listed sheet fits any of the designs that pass" }
      }

      if best.passes() {
        designs = if quote is none { "pass" } else { "pass and can be cut" }
        Console.print("Of the designs that {designs}, this has the least {goal.label}.")
      } else {
        Console.print("No design passes. This one comes nearest.")
      }

      show(best, quote)
    }
    :check(file, choice, options, trial) => {
      job = trial.apply(read_job(file))
      order = options.order.map(order_file => read_order(order_file, job))
      checked = assess(job, choice.design(job))
      show(checked, sheets_to_order(checked, order))
    }
  }
}

fn main() -> u8 {
  command = cli.read<Command>("benders") catch e { return cli.report(e) }
  run(command) catch e { io.report(2, "benders: {system.unquoted_line(e.message)}") }
}
