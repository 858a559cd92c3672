// The command: reads the files, calls the library and prints its answer.
must be proved
must only panic explicitly

import blend { Trial, Volume, scale }
import cellar { Cellar, Percent, Percentage }
import cli
import io
import label
import sheets
import system
import ./report

// Scales a trial to a production blend, and checks what its label may claim.
data Options {
  lots: cli.File,           // CSV with the columns lot, liters, varietal, vintage and region
  jurisdictions: cli.File,  // CSV of minimum percentages: jurisdiction, varietal, vintage, region
  liters: Volume,           // how many whole liters to make
  remainder: Text,          // the lot of the trial that takes the rounding remainder
  shares: Shares,           // each lot's part of the trial, as in T1=62.5
}

Options is cli.Cli {
  lots as "--lots FILE",
  jurisdictions as "--jurisdictions FILE",
  remainder as "--remainder LOT",
  shares as "LOT=PERCENT"
}

type Shares = List<Text> where it.size > 0

const refused: u8 = 1
const bad_input: u8 = 2
const output_lost: u8 = 3

data Failure { exit_code: u8, messages: List<Text> }

fn invalid(message: Str) -> Failure { Failure { exit_code: bad_input, messages: [message] } }

fn read_trial(options: Options) -> Trial {
  var shares = Map<Text, Percent>()
  for argument in options.shares {
    (name, some(number)) = argument.cut_last('=') else fail invalid("{argument} isn't LOT=PERCENT")
    share = read_percent(number)
      else fail invalid("{argument}: a percentage is from 0 to 100, with at most 2 decimal places")
    if shares.has(name) { fail invalid("lot {name} is in the trial twice") }
    shares[name] = share
  }

  Trial { shares, remainder_lot: options.remainder }
}

fn read_percent(text: Str) -> Percent? { Percent.of(try Percentage.read(text.trim_suffix("%"))) }

fn read_text(path: Path) -> Text {
  io.read_text(path) catch e { fail invalid(e.unquoted()) }
}

fn load_cellar(file: cli.File) -> Cellar {
  text = read_text(file.path())
  sheets.read_cellar(text) catch e { fail invalid("{file}: {e}") }
}

fn load_jurisdictions(file: cli.File) -> Map<Text, label.Thresholds> {
  text = read_text(file.path())
  jurisdictions = sheets.read_jurisdictions(text) catch e { fail invalid("{file}: {e}") }
  if jurisdictions.is_empty() { fail invalid("{file}: no jurisdiction is listed") }
  jurisdictions
}

fn run(options: Options) {
  trial = read_trial(options)
  cellar = load_cellar(options.lots)
  jurisdictions = load_jurisdictions(options.jurisdictions)
  blend = scale(cellar, trial, options.liters) catch refusal {
    fail Failure { exit_code: refused, messages: report.refusal(refusal) }
  }

  var output = report.draws(blend, trial)
  for name, thresholds in jurisdictions {
    output += "\n" + report.claims(name, label.judge_all(blend, thresholds))
  }

  io.write_stdout(output) catch e {
    fail Failure { exit_code: output_lost, messages: ["the output is incomplete: {e}"] }
  }
}

fn main() -> u8 {
  options = cli.read<Options>("blend") catch e { return cli.report(e) }
  run(options) catch failure {
    for message in failure.messages { Log.line("blend: {system.unquoted_line(message)}") }
    return failure.exit_code
  }

  0
}
