// The kinds of number that a job, an order and the command line give, with their ranges.

// A whole number of micrometres, so that questions of fit have exact answers.
pub type Mm = Decimal(3)

// These ranges are far wider than any braille cell needs. They keep the arithmetic finite.
pub type Length = Mm where 0.001 <= it <= 1000, "must be 0.001 to 1000"
pub type Allowance = Mm where 0 <= it <= 1000, "must be 0 to 1000"
pub type Offset = Mm where -1000 <= it <= 1000, "must be -1000 to 1000"
pub type Volts = Int where 1 <= it <= 10_000
pub type Percent = F64 where 0.0 <= it <= 99.0, "must be 0 to 99"
pub type Force = F64 where 0.0 <= it <= 1e6, "must be 0 to 1000000"
pub type Positive = F64 where 0.001 <= it <= 1e6, "must be 0.001 to 1000000"
pub type D31 = F64 where 0.001 <= it <= 1e4, "must be 0.001 to 10000, without its minus sign"
