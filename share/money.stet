// Amounts, which are all in the report's one currency.

pub type Money = Decimal(2)

// An amount that a person enters. The limit leaves room to add up tens of thousands of the largest.
pub type Amount = Money
  where -1_000_000_000_000 < it < 1_000_000_000_000,
    "Use at most twelve digits before the decimals."

pub type Tolerance = Amount where it >= 0, "A tolerance can't be negative."

// What a correction adds to a figure.
pub type Adjustment = Amount where it != 0, "A correction can't be zero."
