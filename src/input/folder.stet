// Reads the folder of files that the back office supplies.
import io
import ../portfolio { MonthForecast, Portfolio }
import ./forecast
import ./market
import ./sheet { BadInput, Sheet }

fn path_of(folder: Path, name: Str) -> Path { "{folder}/{name}" }

fn open(folder: Path, name: Str) -> Sheet {
  claim if succeeds {
    any io.read(path, _) returned bytes {
      path == path_of(folder, name) and result.text == bytes.utf8_lossy()
    }
  }

  bytes = io.read(path_of(folder, name)) catch e { fail BadInput { message: "{e.unquoted()}" } }

  // Every cell that's used is ASCII, so a Windows umlaut in another column needn't stop the run.
  Sheet { name, text: bytes.utf8_lossy() }
}

pub fn read_portfolio(folder: Path, needs_bids: Bool) -> Portfolio {
  // The months are those of forecast.csv, on the clock of clock-changes.csv.
  claim if succeeds {
    any open(path, name) returned file {
      path == folder
        and name == "forecast.csv"
        and any open(clock_path, clock_name) returned clock {
          clock_path == folder
            and clock_name == "clock-changes.csv"
            and forecast.read_clock_changes(clock) returns on_clock
            and identical(result.clock_changes, on_clock)
            and forecast.read_forecast(file, on_clock) returns listed
            and result.months.map(given => (given.month, given.demand)) == listed
        }
    }
  }

  // Trading starts with the forecast, so none of its months is past.
  claim if succeeds {
    result.first_tradable == result.months[0].month
      and every given in result.months { given.month >= result.first_tradable }
  }

  // Each month is judged by the limits that limits.csv has for it, and no row's period is lost.
  claim if succeeds {
    any open(path, name) returned file {
      path == folder
        and name == "limits.csv"
        and market.read_limits(file) returns listed
        and every given in result.months { market.limits_for(given.month, listed) == given.limits }
        and result.limit_periods == listed.keys()
    }
  }

  // The rest is just what its own file has.
  claim if succeeds {
    any open(path, name) returned file {
      path == folder
        and name == "blocks.csv"
        and market.read_definitions(file) returns listed
        and result.definitions == listed
    }
  }

  claim if succeeds {
    any open(path, name) returned file {
      path == folder
        and name == "purchases.csv"
        and market.read_purchases(file) returns listed
        and result.existing == listed
    }
  }

  claim if succeeds {
    any open(path, name) returned file {
      path == folder
        and name == "prices.csv"
        and market.read_prices(file, needs_bids) returns listed
        and identical(result.prices, listed)
    }
  }

  changes = forecast.read_clock_changes(open(folder, "clock-changes.csv"))
  limits_sheet = open(folder, "limits.csv")
  all_limits = market.read_limits(limits_sheet)

  var months = List<MonthForecast>()
  read_months = forecast.read_forecast(open(folder, "forecast.csv"), changes)
  for at, (month, demand) in read_months {
    // The prover doesn't always find these two by itself.
    invariant months.map(given => (given.month, given.demand)) == read_months[..at]
    invariant every given in months { market.limits_for(given.month, all_limits) == given.limits }

    // A month with no limits could never be flagged.
    limits = market.limits_for(month, all_limits)
      else fail limits_sheet.problem("there are no limits for {month}")
    months.push(MonthForecast { month, demand, limits })
  }

  first_tradable = months[0].month
  Portfolio {
    months,
    definitions: market.read_definitions(open(folder, "blocks.csv")),
    existing: market.read_purchases(open(folder, "purchases.csv")),
    prices: market.read_prices(open(folder, "prices.csv"), needs_bids),
    limit_periods: all_limits.keys(),
    clock_changes: changes,
    first_tradable,
  }
}
