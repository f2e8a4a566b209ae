import ../fixtures { asking, bidding, block, month_of, product, weekday_peak }
import ../units { Mw }
import ./sheet { BadInput }

fn sheet_of(header: Str, rows: Str) -> Sheet { Sheet { name: "a.csv", text: "{header}\n{rows}" } }

fn definitions(rows: Str) -> Definitions {
  read_definitions(sheet_of("block,days,hours,lot_mw", rows))
}

fn prices(rows: Str) -> Map<Product, Prices> {
  read_prices(sheet_of("block,period,eur_per_mwh", rows))
}

fn limits_of(rows: Str) -> Map<Period, Limits> {
  read_limits(sheet_of("period,min_percent,max_percent", rows))
}

fn refusal<T>(read_rows: fn(Str) -> T fails BadInput, rows: Str) -> Text {
  _ = read_rows(rows) catch e { return e.message.trim_prefix("a.csv: ") }
  "accepted"
}

const base_row = "base,Mon-Sun,00:00-24:00,5\n"

test "the exchange's blocks are read" {
  expect definitions("{base_row}peak,Mon-Fri,08:00-20:00,0.1")
    == Definitions { base_lot: 5, peak_lot: 0.1, peak_hours: weekday_peak() }
}

test "peak may have several ranges" {
  peak = definitions("{base_row}peak,Mon Sat-Sun,00:00-01:00 22:00-24:00,1").peak_hours
  expect peak.weekdays == [true, false, false, false, false, true, true]
  for hour in 0..24 { expect peak.hours[hour] == (hour is 0 | 22 | 23) }
}

// The claims say nothing of a definition that's refused, and take the days' names from the code.
test "every range that runs forward is accepted" {
  names = ["Mon", "Tue", "Wed", "Thu", "Fri", "Sat", "Sun"]
  for first in 0..7 {
    for last in 0..7 {
      days = read_weekdays("{names[first]}-{names[last]}")
      expect days?.find(true) == if first <= last { first } else { none }
    }
  }

  for from in 0..=24 {
    for to in 0..=24 {
      hours = read_hour_ranges("{from.zero_pad(2)}:00-{to.zero_pad(2)}:00")
      expect hours?.find(true) == if from < to { from } else { none }
    }
  }
}

test "unclear definitions are refused" {
  expect refusal(definitions, "") == "base isn't defined"
  expect refusal(definitions, base_row) == "peak isn't defined"
  expect refusal(definitions, "{base_row}{base_row}") == "line 3: base is listed twice"
  expect refusal(definitions, "base,{each("Mon-Sat,00:00-24:00", "Mon-Sun,00:00-23:00")},1")
    == "line 2: base must cover every hour: Mon-Sun, 00:00-24:00"
  expect refusal(definitions, "peak,{each("", "Fri-Mon", "Mo-Fr")},08:00-20:00,1")
    == "line 2: days must run forward from Mon to Sun, as in Mon-Fri"
  expect refusal(definitions, "peak,Mon,{each("", "20:00-08:00", "08:00", "08:30-20:00")},1")
    == "line 2: hours must run forward by full hours, as in 08:00-20:00"
  expect refusal(definitions, "peak,Mon,08:00-20:00,0") == "line 2: lot_mw must be 0.001 to 1000000"
}

test "a product has one price, which may be negative" {
  expect prices("peak,2028-Q1,-3.5") == Map.of_pairs([(product("peak 2028-Q1"), asking(-3.5))])
  expect refusal(prices, "base,2028,80\nbase,2028,81") == "line 3: base 2028 is listed twice"
  expect refusal(prices, "base,Cal-28,80")
    == "line 2: period must be written like 2028, 2028-Q2 or 2028-05"
}

fn with_bids(rows: Str) -> Map<Product, Prices> {
  read_prices(sheet_of("block,period,eur_per_mwh, Bid_EUR_per_MWh", rows))
}

test "a product may have a buying price, a bid or both" {
  expect with_bids("base,2028,80, \npeak,2028,,-3.55\nbase,2029,70,70\npeak,2029,0.01,-0.01")
      .values()
    == [asking(80), bidding(-3.55), Prices { ask: 70, bid: 70 }, Prices { ask: 0.01, bid: -0.01 }]
}

test "a row with no price, or with a bid above its buying price, is refused" {
  neither = "line 2: eur_per_mwh is empty, and there's no bid_eur_per_mwh"
  expect refusal(with_bids, "base,2028,,") == neither
  expect refusal(prices, "base,2028,") == neither
  expect refusal(with_bids, "base,2028,1,1\nbase,2082,{each("90,90.01", "-2,-1")}")
    == "line 3: bid_eur_per_mwh is above eur_per_mwh"
  expect refusal(with_bids, "base,2028,80,\nbase,2028,,79") == "line 3: base 2028 is listed twice"
}

test "a zero is named as such, even if it puts the bid above the buying price" {
  advice = "is zero. Leave the cell empty if there's no price"
  expect refusal(with_bids, "base,2028,0,{each("", "-0.01", "0", "80")}")
    == "line 2: eur_per_mwh {advice}"
  expect refusal(with_bids, "base,2028,{each("", "-5", "80")},-0.00")
    == "line 2: bid_eur_per_mwh {advice}"
}

test "both prices have the same range and form" {
  (cell, rule) = each(
    ("-100000.01", "must be -100000 to 100000"),
    ("1.005", "must be a number with at most 2 decimal places"),
  )
  expect refusal(with_bids, "base,2028,{cell},") == "line 2: eur_per_mwh {rule}"
  expect refusal(with_bids, "base,2028,,{cell}") == "line 2: bid_eur_per_mwh {rule}"
}

test "a product may have been bought several times" {
  expect read_purchases(sheet_of("block,period,mw", "base,2028,2\nbase,2028,0.25"))
    == [block("base 2028", 2), block("base 2028", 0.25)]
}

fn purchases(rows: Str) -> List<Block> { read_purchases(sheet_of("block,period,mw", rows)) }

test "a negative purchase is a past sale" {
  expect purchases("peak,2028,-1000000") == [block("peak 2028", -1_000_000)]
  expect refusal(purchases, "peak,2028,{each("-", "")}1000000.001")
    == "line 2: mw must be -1000000 to 1000000"
}

test "the narrowest period's limits apply" {
  limits = limits_of("2028-Q1,80,120\n2028-02,95,100\n2028,50,150")
  expect ["2028-01", "2028-02", "2028-04", "2029-02"].map(
    month => limits_for(month_of(month), limits)?.min
  ) == [80, 95, 50, none]
  expect refusal(limits_of, "2028,101,100") == "line 2: min_percent is above max_percent"
  expect refusal(limits_of, "2028,1,2\n2028,1,2") == "line 3: 2028 is listed twice"
}

// Returns how much the row adds to the holding, or none if it's refused.
fn counted(text: Str) -> TradedPower? {
  trades = read_purchases(Sheet { name: "a.csv", text }) catch _ { return none }
  trades[0].power
}

test "a trade never counts against its side, and one that agrees with it counts by its sign" {
  kw = each(-1_000_000_000, -1, 0, 1, 5000)
  (side, agrees) = each(
    (each("", " "), true),
    (each("buy", "BUY", " Buy\t"), kw >= 0),
    (each("sell", "SELL", "\" sEll \""), kw <= 0),
    (each("b", "s", "sold", "sells", "Verkauf", "-", "0", "buy sell"), false),
  )
  power: TradedPower = Mw.units(kw)
  text = "{each("side", " Side ")},block,period,mw\n{side},base,2028,{power}"
  expect counted(each(text, text.replace(",", ";").replace(".", ",")))
    == if agrees { power } else { none }
}

test "an unknown side is refused, and so is a second side column, but no other heading is checked" {
  unknown = each("block,period,mw,side\nbase,2082,-5,sold", "side;block;period;mw\nx;base;2082;5")
  expect refusal(text => read_purchases(sheet_of(text, "")), unknown)
    == "line 2: side must be buy, sell or empty"
  expect refusal(
    text => read_purchases(sheet_of(text, "")),
    "\nblock,period,mw,\"a\nb\",side, Side",
  ) == "line 2: two columns have the same name"
  expect counted("block,period,mw,direction\nbase,2028,5,sell") == 5
  expect read_prices(sheet_of("block,period,eur_per_mwh,side,side", "base,2028,80,sell,x")).size
    == 1
}
