// The city's older C module, which is in legacy/. legacy.c answers the port by calling it.

import ./decibels { Decibels, Level }

// Where the microphone stood.
pub type Position = free_field | near_facade | on_facade

pub data Meter {
  calibrator: Level,
  check_before: Level,  // what the meter showed for the calibrator before the visit
  check_after: Level,
  has_windscreen: Bool = false,
  position: Position = :free_field,
}

// The widest that the module's corrections can add up to.
pub type Correction = Decibels where -8 <= it <= 2.2

pub data CityRating { average: Decibels, exceeds: Bool }

// A calibration check was more than 2 dB from the calibrator.
pub data BadCalibration {}

pub port Legacy {
  // Returns what has to be added to each of the meter's readings.
  correction(meter: Meter) readonly -> Correction fails BadCalibration

  // Takes an ordinary average of the corrected readings, however long each one lasted.
  rate(meter: Meter, readings: [Level], limit: Level) readonly -> CityRating fails BadCalibration
    require not readings.is_empty()
}
