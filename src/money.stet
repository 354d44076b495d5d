// Amounts of money, in the division's one currency. The limits keep every total under 30 trillion,
// where even a JSON reader that uses 64-bit floats gets the cents right.

pub type Money = Decimal(2)

pub type PerMinute = Money where 0 <= it <= 10_000
pub type PerTrain = Money where 0 <= it <= 100_000_000
pub type Price = Money where 0 <= it <= 1_000_000_000_000
