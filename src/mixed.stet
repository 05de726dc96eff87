// The sound of some rated seconds, with and without those from mixed readings.
//
// A reading is mixed if its level has an interruption's sound in it, or that of a period with a
// higher limit. That sound can't be taken out, so it's only ever left out with the whole reading.

import ./decibels { Exposure }

// Each field is a part of the one above it, and is none if no second is left.
pub data Heard {
  all: Exposure,
  uninterrupted: Exposure?,  // from the readings that weren't interrupted at all
  unmixed: Exposure?,        // from those that aren't mixed in the other way either
}

// Until day and night are separate, only an interruption makes a reading mixed.
pub fn Heard.under_one_limit(all: Exposure, uninterrupted: Exposure?) -> Heard {
  Heard { all, uninterrupted, unmixed: uninterrupted }
}

pub fn Heard.unmixed_seconds(self) -> Int { @unmixed?.seconds else 0 }

pub fn Heard.mixed_seconds(self) -> Int { @all.seconds - @unmixed_seconds() }

pub fn Heard.partly_interrupted_seconds(self) -> Int {
  @all.seconds - (@uninterrupted?.seconds else 0)
}
