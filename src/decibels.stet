// Sound levels, and the arithmetic that suits a logarithmic scale.

// A level or a difference of levels, to the tenth that a meter shows.
pub type Decibels = Decimal(1)

// A level that a user gives. Sound in air can't be louder than about 194 dB.
pub type Level = Decibels where 0 <= it <= 200
