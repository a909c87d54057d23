// Reads an estuary file, and prints one report on it.
import cli
import io
import ./amount { Amount }
import ./estuary { Estuary }
import ./percent { Percent }
import ./reader
import ./refusals
import ./report
import ./scheme { Budget }
import ./survey { Policy }

// Solves the steady spread of runoff through an estuary, in dry and wet weather. FILE describes the
// estuary, or is - for standard input.
//
// A measure is a project that removes a percentage of a source's load, as DRY/WET or one number:
//
// measure "UV treatment" source="Sewage works" cut=99/90 cost=250000
//
// Those on one source compound, so two of 50% make 75%, rounded down to a hundredth of a percent.
//
// `measures` takes the affordable choice with the most beds within the limit in both kinds of
// weather, then the lowest cost, and then the fewest measures. It lists them, their combined cuts,
// each bed's levels now and after, and whether more budget would help a bed that stays above. With
// over 20 measures or 50 beds the search may be cut short, and the report then says so.
type Command =
  // show the salinity and runoff in each reach
  | reaches(file: cli.FileOrDash)
  // rank the beds, and show each source's share at each
  | beds(file: cli.FileOrDash)
  // pick stations that cover the main sources
  | stations(file: cli.FileOrDash, StationOptions)
  // find the cuts in load that meet a limit
  | reductions(file: cli.FileOrDash, ReductionOptions)
  // pick measures to bring the most beds within a limit
  | measures(file: cli.FileOrDash, MeasureOptions)

type Share = Percent where 0 < it <= 100, "must be above 0, and at most 100"
type Concentration = F64 where it >= 0.0, "can't be negative"

data StationOptions {
  max: Size,                       // the most stations that the lab can visit
  share: Share = 10,               // the share of a place's runoff that makes a source a main one
  detection: Concentration = 1.0,  // the least that a source must add to a sample, per 100 mL
}

data ReductionOptions {
  limit: Concentration,  // the most runoff that a bed may have, per 100 mL
}

data MeasureOptions {
  limit: Concentration,     // the most runoff that a bed may have, per 100 mL
  budget: BudgetArgument?,  // the most that the measures may cost, with no ceiling if it's left out
}

// A Budget as it's given on the command line. It's written as a cost is, but can be of any size.
type BudgetArgument { ceiling: Budget }

BudgetArgument is Shown {
  fn text(self) -> Text { "{@ceiling}" }
}

BudgetArgument is FromText {
  misfit = "must be a whole number, 0 or more"

  fn read(text: Str) -> BudgetArgument? {
    if reader.parse_whole(text) is some(whole) {
      return BudgetArgument { ceiling: try Budget.of(whole) }
    }

    // A total cost is an Int, so a larger budget affords just what the largest Int does.
    number = try text.to_float()
    if number >= F64(Int.max_value()) { BudgetArgument { ceiling: Int.max_value() } } else { none }
  }
}

Command is cli.Cli
ReductionOptions is cli.Cli { limit as "--limit LEVEL" }
MeasureOptions is cli.Cli { limit as "--limit LEVEL", budget as "--budget N" }

StationOptions is cli.Cli {
  max as "--max N", share as "--share PERCENT", detection as "--detection LEVEL"
}

fn read_text(file: cli.FileOrDash) -> Text {
  io.reader_or_stdin(file.path()).read_all().into_text()
    else fail refusals.Refused { messages: ["the file isn't UTF-8 text"] }
}

fn load(file: cli.FileOrDash) -> Estuary { refusals.read_estuary(read_text(file)) }

fn load_complete(file: cli.FileOrDash) -> Estuary {
  refusals.read_complete_estuary(read_text(file))
}

fn run(command: Command) -> Text {
  match command {
    :reaches(file) => report.reaches(load(file))
    :beds(file) => report.beds(load_complete(file))
    :stations(file, options) => {
      policy = Policy { main_share: options.share, detection_limit: Amount(options.detection) }
      report.stations(load_complete(file), policy, options.max)
    }
    :reductions(file, options) => {
      loaded = load_complete(file)
      report.reductions(loaded, Amount(options.limit)) catch e { fail refusals.refuse_limit(e) }
    }
    :measures(file, options) =>
      report.measures(load_complete(file), Amount(options.limit), options.budget?.ceiling)
  }
}

fn complain(message: Str) { io.print_error("estuary: {message}") }

fn main() -> u8 {
  command = cli.read<Command>("estuary") catch e { return cli.report(e) }
  output = run(command) catch failure {
    match failure {
      refusals.Refused(refused) => {
        for message in refused.messages { complain(message) }
        return 1
      }
      io.Error(e) => return io.report(2, "estuary: {e}")
    }
  }

  io.with_stdout(add => add(output)) catch e {
    return io.report(3, "estuary: the output is incomplete: {e}")
  }

  0
}
