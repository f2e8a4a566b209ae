// Which files the command accepts, and how it refuses the others.
import server/scenarios { CommandResult, read_file_bytes, run_command, write_file }
import ../fixtures { forecast_text }
import ./helpers { inputs, refused, set_forecast, set_market, set_rows, with_folder, with_october }

test "bad input gives no plan" with scenarios {
  with_october(() => {
    expect run_command("x") == refused("x/clock-changes.csv: no such file or folder")

    set_rows("limits", "2028-Q3,90,110")
    expect run_command("in") == refused("limits.csv: there are no limits for 2028-10")
  })
}

// Changes one byte of a file, or cuts the file off there.
test "damaged input gives a plan or a refusal" (file: u8, position: u16, new_byte: u8?)
    with scenarios {
  with_october(() => {
    (path, _) = inputs[Int(file) % inputs.size]
    var bytes = read_file_bytes(path) else panic("it's one of the inputs")
    at = Int(position) % bytes.size
    if new_byte is some(byte) { bytes[at] = byte } else { bytes.truncate(at) }
    write_file(path, bytes)

    run = run_command("in")
    is_flagged = run.stdout.contains("UNDER") or run.stdout.contains("OVER")
    expect run.exit_code == if run.stdout.is_empty() { 2 } else if is_flagged { 1 } else { 0 }
  })
}

test "a forecast that lacks an hour is refused" with scenarios {
  with_folder(() => {
    forecast = forecast_text("2028-02", "2028-02", "10")
    write_file("in/forecast.csv", forecast.replace("2028-02-05,07:00,10\n", ""))
    expect run_command("in") == refused(
      "forecast.csv: line 105: expected 2028-02-05 07:00, but found 2028-02-05 08:00. "
        + "List every hour of whole months in order, as the clock changes have them."
    )
  })
}

test "a column that isn't used may be in another encoding" with scenarios {
  with_october(() => {
    expected = run_command("in")
    write_file("in/purchases.csv", concat([
      "block,period,mw,seller\nbase,2028,6,M",
      [0xfc],
      "ller",
    ]))
    expect run_command("in") == expected
  })
}

test "a column that isn't used may have any heading" with scenarios {
  with_october(() => {
    expected = run_command("in")
    write_file(
      "in/purchases.csv",
      each(
        "block,period,mw,note,note\nbase,2028,6,a,b",
        "block,period,mw,seller; broker\nbase,2028,6,a",
        "\"Deal\nNr\";block;period;mw\n1;base;2028;6,0",
      ),
    )
    expect run_command("in") == expected
  })
}

test "sides that agree, notes of several lines and prices of one cent are accepted" with scenarios {
  purchases = """
    block,period,mw,Side,note
    base,2028,15,Buy,"EEX, by phone,
    confirmed, signed; filed; paid"
    base,2028,-5, SELL ,
    base,2028-Q1,2,,"one, two, three, four, five"
    base,2028-02,0,sell,
    """
  stdout = """
    Proposed orders
    Buy           Lots     MW  Hours        MWh  EUR/MWh    EUR
    base 2028-02     8  8.000    696  5,568.000     0.01  55.68
    Total                             5,568.000           55.68

    Months, in MWh
    Month      Forecast   Existing   Proposed  Shortage  Surplus    Cover   Limits  Flag
    2028-02  13,920.000  8,352.000  5,568.000     0.000    0.000  100.00%  90-110%
    Total    13,920.000  8,352.000  5,568.000     0.000    0.000

    Mismatch: 5,568.000 MWh now, 0.000 MWh with these orders.

    """
  with_folder(() => {
    set_forecast("2028-02", "2028-02", _ => 20)
    set_market("base,2028-02,0.01,-0.01", purchases: "")
    write_file("in/purchases.csv", purchases)
    expect run_command("in") == CommandResult { stdout }
  })
}

test "ditto marks that would swallow a row are refused" with scenarios {
  (name, line, text) = each(
    (
      "purchases.csv",
      3,
      "block,period,mw,note\nbase,2028-Q1,2,EEX\npeak,2028,2.5,\"\nbase,2028,15,\"\n",
    ),
    (
      "limits.csv",
      2,
      "note;period;min_percent;max_percent\r\n\";2028-02;97;103\r\n\";2028;90;110\r\n",
    ),
  )
  separators = if text.contains(";") { "semicolons" } else { "commas" }
  with_october(() => {
    write_file("in/{name}", text)
    expect run_command("in {each("", "--hourly")}") == refused(
      "{name}: line {line}: quotes join several lines here, and may hide a row. "
        + "Remove any stray quote, or the note's line breaks or {separators}"
    )
  })
}

test "a stray quote that would draw a row into the header is refused" with scenarios {
  with_folder(() => {
    set_forecast("2028-02", "2028-02", _ => 10)
    write_file("in/purchases.csv", "note,block,period,mw,\"\n\",base,2028,6,x\n")
    expect run_command("in") == refused(
      "purchases.csv: line 1: quotes join several lines here, and may hide a row. "
        + "Remove any stray quote, or the note's line breaks or commas"
    )
  })
}

test "a sale with a positive power is refused" with scenarios {
  with_october(() => {
    write_file("in/purchases.csv", "block,period,mw,side\nbase,2028,15,buy\nbase,2028,5,sell\n")
    expect run_command("in {each("", "--sell")}") == refused(
      "purchases.csv: line 3: side and mw disagree. Write a sale as negative, and a purchase as positive"
    )
  })
}

test "a bid above its buying price is refused on every run" with scenarios {
  with_october(() => {
    set_market("base,2028-02,90,90.01", purchases: "")
    expect run_command(each("in", "in --sell"))
      == refused("prices.csv: line 2: bid_eur_per_mwh is above eur_per_mwh")
  })
}

test "a bid of zero is refused" with scenarios {
  with_folder(() => {
    set_forecast("2028-01", "2028-03", _ => 5)
    prices = "base,2028-Q1,92.10,91.60\nbase,2028-01,98.50,0\n"
      + "base,2028-02,96.25,95.75\nbase,2028-03,82.60,82.10"
    set_market(prices, purchases: "base,2028-01,5")
    expect run_command("in {each("--sell", "", "--from 2028-02")}") == refused(
      "prices.csv: line 3: bid_eur_per_mwh is zero. Leave the cell empty if there's no price"
    )
  })
}

test "a price of zero is refused however it's written, even if it isn't considered" with scenarios {
  zero = each("0,00", "0", "-0,0", " 000 ", "\"0\"")
  with_october(() => {
    set_rows("prices", "base;2028-10;90,00\npeak;2029;{zero}")
    expect run_command("in") == refused(
      "prices.csv: line 3: eur_per_mwh is zero. Leave the cell empty if there's no price"
    )
  })
}
