// Sound levels, and the arithmetic that suits a logarithmic scale.

// A level or a difference of levels, to the tenth that a meter shows.
pub type Decibels = Decimal(1)

// A level that a user gives. Sound in air can't be louder than about 194 dB.
pub type Level = Decibels where 0 <= it <= 200

// Returns the level's sound energy in one second, as a multiple of that of 0 dB.
pub fn power(level: Decibels) -> F64 { F64(10).pow(F64(level) / 10.0) }

fn level_of(power: F64) -> Decibels {
  Decibels.from_float(10.0 * power.log10(), :half_up) else panic("a power is positive and finite")
}

// The sound that was heard over some seconds, which needn't be in a row. It's never empty, since
// no time at all has no level, and mustn't pass for silence.
pub type Exposure { pub readonly seconds: Int, pub readonly energy: F64 }
  claim @seconds >= 1

pub fn Exposure.new(level: Decibels, seconds: Int) -> Exposure {
  require seconds >= 1

  claim result.seconds == seconds
  claim identical(result.energy, energy_of(level, seconds))

  Exposure { seconds, energy: power(level) * F64(seconds) }
}

// Sound energy grows tenfold with every 10 dB, and in step with time.
pub spec fn energy_of(level: Decibels, seconds: Int) -> F64 {
  F64(10).pow(F64(level) / 10.0) * F64(seconds)
}

pub fn Exposure.plus(self, other: Exposure) -> Exposure {
  claim result.seconds == @seconds + other.seconds

  Exposure { seconds: @seconds + other.seconds, energy: @energy + other.energy }
}

// Floats that are `==` needn't be identical, so this compares their bits.
pub fn Exposure.is_identical_to(self, other: Exposure) -> Bool {
  claim if result { identical(self, other) }

  @seconds == other.seconds and @energy.bits() == other.energy.bits()
}

// Returns none if there's nothing to add up.
pub fn total(exposures: [Exposure]) -> Exposure? {
  claim (result is none) == exposures.is_empty()
  claim if result is some(all) {
    all.seconds == exposures.sum(exposure => exposure.seconds)
      and identical(some(all.energy), sum_in_order(exposures.map(exposure => exposure.energy)))
  }

  var sum = try exposures.first()
  for exposure in exposures[1..] { sum = sum.plus(exposure) }
  sum
}

// A sum of floats depends on its order, which here is from the first. It's none if there are none.
pub spec fn sum_in_order(energies: [F64]) -> F64? {
  last = try energies.last()
  if sum_in_order(energies[..energies.size - 1]) is some(before) { before + last } else { last }
}

// Returns the steady level that has the same energy in the same time, which is known as Leq.
pub fn Exposure.level(self) -> Decibels { level_of(@energy / F64(@seconds)) }

// Returns the level that's left when the background's energy is taken away.
pub fn without_background(measured: Decibels, background: Decibels) -> Decibels {
  require background < measured

  level_of(power(measured) - power(background))
}

pub type Dilution = Decibels where it >= 0

// Returns how far the level of `seconds` falls if silence makes them up to `all_seconds`.
pub fn dilution(seconds: Int, all_seconds: Int) -> Dilution {
  if seconds == all_seconds { return 0 }
  Dilution(level_of(F64(all_seconds) / F64(seconds)))
}

// A user's level after any correction that the city's module can make.
pub type Corrected = Decibels where lowest <= it <= highest

const lowest: Decibels = -8
const highest: Decibels = 202.2

// Like an Exposure, but its energy is a whole number of small units. So a loud second can be taken
// out again without a trace, and the same seconds have the same energy in any order. It may be
// empty, and then has no level.
pub data UnitExposure { seconds: Int = 0, energy: i128 = 0 }

// This many units are a second at 0 dB. An i128 then holds 11 days at the highest level.
const units_at_zero = 1e12

// Returns the units in one second, which are exactly ten times those of a level 10 dB quieter.
fn units_in_a_second(level: Decibels) -> i128 {
  tens = level.units.floor_div(100) + 1
  below_zero = Decibels.units(level.units - tens * 100)
  units = (power(below_zero) * units_at_zero).round().to_int() else panic("that power is under 1")
  var energy = i128(units)
  for _ in 0..tens { energy *= 10 }
  energy
}

// This has every corrected level, by tenths from the lowest.
const units_by_level = List.filled_by(
  highest.units - lowest.units + 1,
  tenths => units_in_a_second(lowest + Decibels.units(tenths)),
)

pub fn UnitExposure.second(level: Corrected) -> UnitExposure {
  UnitExposure { seconds: 1, energy: units_by_level[level.units - lowest.units] }
}

pub fn UnitExposure.plus(self, other: UnitExposure) -> UnitExposure {
  UnitExposure { seconds: @seconds + other.seconds, energy: @energy + other.energy }
}

pub fn UnitExposure.minus(self, other: UnitExposure) -> UnitExposure {
  UnitExposure { seconds: @seconds - other.seconds, energy: @energy - other.energy }
}

// Returns none if it's empty.
pub fn UnitExposure.exposure(self) -> Exposure? {
  claim result?.seconds == if @seconds >= 1 { @seconds } else { none }

  if @seconds < 1 { return none }
  Exposure { seconds: @seconds, energy: F64(@energy) / units_at_zero }
}
