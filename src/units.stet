// The quantities that people enter. Nitrogen is always counted in whole grams. The upper limits are
// far above any real value, and keep the arithmetic in range.

pub type Name = Text where 1 <= it.size <= 120

pub type Grams = Int where it >= 0

pub type SquareMeters = Int where 1 <= it <= 1_000_000_000

pub type Bags = Int where 1 <= it <= 1_000_000

// Seasons are numbered in a row. A cooperative with one season a year can use the years.
pub type Season = Int where 0 <= it <= 9_999

// Its `units` are grams.
pub type Kilograms = Decimal(3)

pub type Weight = Kilograms where 0.001 <= it <= 10_000_000

// Its `units` are grams per hectare.
pub type KgPerHectare = Kilograms where 0 <= it <= 10_000

pub type Percentage = Decimal(3)

// Its `units` are parts in 100,000.
pub type Percent = Percentage where 0 <= it <= 100

// The most seasons that a table of releases can list.
pub const longest_table = 20
