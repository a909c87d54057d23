// Reads an estuary file, and prints one report on it.
import cli
import io
import ./amount { Amount }
import ./estuary { Estuary }
import ./exposure { Percent }
import ./problems
import ./report
import ./sampling { Policy }

// Solves the steady spread of runoff through an estuary, in dry and wet weather. FILE describes the
// estuary, or is - for standard input.
type Command =
  | reaches(file: cli.FileOrDash)             // show the salinity and runoff in each reach
  | beds(file: cli.FileOrDash)                // rank the beds, and show each source's share at each
  | stations(file: cli.FileOrDash, Sampling)  // pick stations that cover the main sources
  | reductions(file: cli.FileOrDash, Target)  // find the cuts in load that meet a limit

type Share = Percent where 0 < it <= 100, "must be above 0, and at most 100"
type Concentration = F64 where it >= 0.0, "can't be negative"

data Sampling {
  max: Size,                       // the most stations that the lab can visit
  share: Share = 10,               // the share of a place's runoff that makes a source a main one
  detection: Concentration = 0.0,  // the least that a source must add to a sample, per 100 mL
}

data Target {
  limit: Concentration,  // the most runoff that a bed may have, per 100 mL
}

Command is cli.Cli
Target is cli.Cli { limit as "--limit LEVEL" }

Sampling is cli.Cli {
  max as "--max N", share as "--share PERCENT", detection as "--detection LEVEL"
}

fn load(file: cli.FileOrDash) -> Estuary {
  text = io.reader_or_stdin(file.path()).read_all().into_text()
    else fail problems.Refused { messages: ["the file isn't UTF-8 text"] }
  problems.read_estuary(text)
}

// Without this, a file that's missing its beds would be reported as having nothing to worry about.
fn load_with_beds(file: cli.FileOrDash) -> Estuary {
  loaded = load(file)
  if loaded.layout.beds.is_empty() {
    fail problems.Refused { messages: ["the file has no bed line"] }
  }

  loaded
}

fn run(command: Command) -> Text {
  match command {
    :reaches(file) => report.reaches(load(file))
    :beds(file) => report.beds(load_with_beds(file))
    :stations(file, options) => {
      policy = Policy { main_share: options.share, detection_limit: Amount(options.detection) }
      report.stations(load_with_beds(file), policy, options.max)
    }
    :reductions(file, target) => report.reductions(load_with_beds(file), Amount(target.limit))
  }
}

fn complain(message: Str) { io.print_error("estuary: {message}") }

fn main() -> u8 {
  command = cli.read<Command>("estuary") catch e { return cli.report(e) }
  output = run(command) catch failure {
    match failure {
      problems.Refused(refused) => {
        for message in refused.messages { complain(message) }
        return 1
      }
      io.Error(e) => return io.report(2, "estuary: {e}")
    }
  }

  io.with_stdout(add => add(output)) catch e {
    return io.report(3, "estuary: the output is incomplete: {e}")
  }

  0
}
