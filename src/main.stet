import cli
import io
import system
import time { YearMonth }
import ./input/folder
import ./plan { Plan }
import ./portfolio { Portfolio }
import ./report
import ./search { Draft, Gain, Goals }

const exit_flagged: u8 = 1
const exit_bad_input: u8 = 2
const exit_output_lost: u8 = 3

// Proposes whole lots of base and peak blocks that follow an hourly forecast. FOLDER holds
// forecast.csv, purchases.csv, blocks.csv, prices.csv, clock-changes.csv and limits.csv. It exits
// with 1 if a month is outside its coverage limits.
data Options {
  folder: cli.File,
  from: YearMonth?,    // the first month that can still be traded, such as 2028-04
  sell: Bool,          // also sell whole lots that aren't needed, at the bids in prices.csv
  keep_limits: Bool,   // accept more mismatch to keep months within their coverage limits
  min_gain: Gain = 0,  // only add an order if it removes more than this much mismatch
  hourly: Bool,        // print each hour's balance as CSV, in place of the summary
}

Options is cli.Cli {
  folder as "FOLDER", from as "--from MONTH", min_gain as "--min-gain MWH"
}

fn complain(exit_code: u8, message: Str) -> u8 {
  claim any io.report(_, line) returned _ { line == "powerplan: {system.unquoted_line(message)}" }

  io.report(exit_code, "powerplan: {system.unquoted_line(message)}")
}

// In case nobody reads the output, notices and flags go to standard error, and flags also go into
// the exit code.
fn print_and_flag(output: Str, plan: Plan, notices: [Text]) -> u8 {
  spec has_breach = plan.months.any(month => month.is_outside_limits())
  claim if has_breach { result != 0 } else { result != exit_flagged }
  claim result == exit_output_lost or io.printed() == output.bytes
  claim every month in plan.flagged_months() {
    any complain(_, message) returned _ { message == report.warning(month) }
  }

  claim every notice in notices {
    any io.print_error(line) returned _ { line == "powerplan: {notice}" }
  }

  flagged = plan.flagged_months()
  var exit_code: u8 = if flagged.is_empty() { 0 } else { exit_flagged }
  io.write_stdout(output) catch e {
    exit_code = complain(exit_output_lost, "the output is incomplete: {e.unquoted()}")
  }

  // `complain` would cut a long list of names off at 1,000 bytes.
  for at, notice in notices {
    invariant every done in notices[..at] {
      any io.print_error(line) returned _ { line == "powerplan: {done}" }
    }

    io.print_error("powerplan: {notice}")
  }

  for at, month in flagged {
    invariant every done in flagged[..at] {
      any complain(_, message) returned _ { message == report.warning(done) }
    }

    _ = complain(exit_flagged, report.warning(month))
  }

  exit_code
}

fn warn_of_long_search() {
  Log.line("powerplan: so many lots may take minutes or more. Is the forecast in MW, not kW?")
}

// Only the first search shows whether a second is needed, so the warning may come between them.
fn plan_with_warning(portfolio: Portfolio, goals: Goals, most_unwarned: i128) -> Plan {
  claim result == Plan(portfolio, goals)

  steps = search.steps_to_draft(portfolio, goals)
  if steps > most_unwarned { warn_of_long_search() }

  draft = Draft(portfolio, goals)
  if steps <= most_unwarned < steps + draft.steps_to_finish() { warn_of_long_search() }

  Plan.of_orders(draft.finish(), portfolio, goals)
}

fn main() -> u8 {
  // What's printed is the plan for the folder and the options on the command line.
  claim before print_and_flag(output, plan, notices) {
    any cli.read<Options>(_, _, _, _, _) returned asked {
      any folder.read_portfolio(path, needs_bids) returned given {
        wanted = Goals {
          keep_limits: asked.keep_limits,
          min_gain: asked.min_gain,
          sell: asked.sell,
        }

        started = if asked.from is some(first) { given.starting(first) } else { given }
        path == asked.folder.path()
          and needs_bids == asked.sell
          and plan == Plan(started, wanted)
          and output
            == if asked.hourly {
              report.hourly_csv(plan, started)
            } else {
              report.summary(plan, started, asked.sell)
            }
          and notices == report.notices(started)
      }
    }
  }

  // A valid command line always has its folder read.
  claim after cli.read<Options>(_, _, _, _, _) returned _ { folder.read_portfolio called }

  // Once the folder is accepted, only a --from outside its forecast is refused. Otherwise the plan
  // is printed, and decides the exit code.
  claim after cli.read<Options>(_, _, _, _, _) returned asked {
    folder.read_portfolio failed _ or any folder.read_portfolio(_, _) returned given {
      if asked.from is none or given.months.any(forecast => forecast.month == asked.from) {
        any print_and_flag(_, _) returned code { result == code }
      } else {
        result == exit_bad_input and print_and_flag never called
      }
    }
  }

  claim if folder.read_portfolio failed _ {
    result == exit_bad_input and print_and_flag never called
  }

  options = cli.read<Options>("powerplan") catch e { return cli.report(e) }
  var portfolio = folder.read_portfolio(options.folder.path(), needs_bids: options.sell) catch e {
    return complain(exit_bad_input, e.message)
  }

  if options.from is some(month) {
    if not portfolio.has_forecast_for(:month(month)) {
      return complain(exit_bad_input, "--from {month} isn't a month of the forecast")
    }

    portfolio = portfolio.starting(month)
  }

  goals = Goals { keep_limits: options.keep_limits, min_gain: options.min_gain, sell: options.sell }
  plan = plan_with_warning(portfolio, goals, search.steps_in_half_minute)
  output = if options.hourly {
    report.hourly_csv(plan, portfolio)
  } else {
    report.summary(plan, portfolio, with_sides: options.sell)
  }

  print_and_flag(output, plan, report.notices(portfolio))
}
