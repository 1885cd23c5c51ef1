// The quantities that a miller supplies. Each is an exact decimal. The ranges are far beyond any
// mill's, and are there so that sums and products fit in an i128.

pub type Hundredths = Decimal(2)
pub type Thousandths = Decimal(3)
pub type TenThousandths = Decimal(4)

// Kilograms an hour, so its units are grams an hour.
pub type Flow = Thousandths where 0 <= it <= 1_000_000

// A share of the flour's weight, so its units are parts per million.
pub type Percent = TenThousandths where 0 <= it <= 100

// Money for a tonne, in any currency.
pub type Price = Hundredths where 0 <= it <= 1_000_000_000

// Its units are kilograms.
pub type Tonnes = Thousandths where 0 <= it <= 1_000_000

// How long the mill runs in a day.
pub type Hours = Hundredths where 0 < it <= 24

// A day's weight is a flow's units times the hours' units, which makes centigrams.
pub const centigrams_per_kilogram = 100_000
