// Distances along a pipe.

pub type Feet = Decimal(1)
pub type Length = Feet where 0 < it <= 100_000
