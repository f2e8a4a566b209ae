// Amounts are exact decimals, so that the books balance to the kilowatt.
pub type Mw = Decimal(3)
pub type Mwh = Decimal(3)
pub type EurPerMwh = Decimal(2)

// The ranges of what's read. They keep sums from overflowing, and are far above any real value:
// all of Germany draws under 100,000 MW.
pub type Power = Mw where 0 <= it <= 1_000_000
pub type TradedPower = Mw where -1_000_000 <= it <= 1_000_000  // A sale is negative.
pub type LotSize = Mw where 0.001 <= it <= 1_000_000
pub type Price = EurPerMwh where -100_000 <= it <= 100_000

pub fn for_one_hour(power: Mw) -> Mwh { Mwh.units(power.units) }
