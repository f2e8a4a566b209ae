// What orders cost. Past trades can add up to any amount, so a cost may not fit in a Decimal.

// In thousandths of a cent, which is what a kWh costs at a cent per MWh. So it needs no rounding.
pub type ExactCost = distinct i128

pub type Cents = distinct i128

// Half a cent goes away from zero.
pub fn ExactCost.rounded(self) -> Cents {
  Cents((i128(self) + if self < 0 { -500 } else { 500 }) / 1000)
}

pub fn Cents.in_euros(self) -> Text {
  (sign, size) = if self < 0 { ("-", -i128(self)) } else { ("", i128(self)) }
  "{sign}{size / 100}.{Int(size % 100).zero_pad(2)}".with_commas()
}
