import ./helpers { reading_from, schedule_in, siren_from }
import ./periods { Hours }

// Day is from second 20 to second 40 of 1970, so that small spans cross its ends.
fn short_day() -> Schedule {
  schedule_in("UTC", Hours { day_starts: 20, night_starts: 40 })
}

const first_night = Period { day_number: -1, part: :night }
const first_day = Period { day_number: 0, part: :day }
const second_night = Period { day_number: 0, part: :night }

// These take a start and an end, which is how the cuts are written.
fn reading(start: Int, end: Int) -> Reading { reading_from(start, end - start, 50) }
fn siren(start: Int, end: Int) -> Interruption { siren_from(start, end - start) }

fn cuts(
  take readings: List<Reading>,
  take interruptions: List<Interruption>,
) -> List<(Int, Int, Use)> {
  pieces = Timeline(readings, interruptions).pieces(short_day())
  pieces.map(piece => (Int(piece.span.start), Int(piece.span.end), piece.use))
}

test "a reading is cut where a period starts" {
  expect cuts([reading(10, 50)], [])
    == [(10, 20, :rated(first_night)), (20, 40, :rated(first_day)), (40, 50, :rated(second_night))]
}

test "an interrupted reading is cut where a period starts too" {
  expect cuts([reading(10, 50)], [siren(0, 60)])
    == [(10, 20, :excluded(0)), (20, 40, :excluded(0)), (40, 50, :excluded(0))]
}

test "interruptions may be unsorted, overlap, and reach outside the readings" {
  expect cuts([reading(22, 38)], [siren(36, 90), siren(26, 30), siren(24, 28), siren(25, 26)]) == [
    (22, 24, :rated(first_day)),
    (24, 28, :excluded(0)),
    (28, 30, :excluded(2)),
    (30, 36, :rated(first_day)),
    (36, 38, :excluded(3)),
  ]
}

test "a gap has no piece, even if it was interrupted" {
  expect cuts([reading(30, 32), reading(22, 24)], [siren(25, 27)])
    == [(22, 24, :rated(first_day)), (30, 32, :rated(first_day))]
}

test "readings that share a second are refused, and so is a visit with none" {
  expect cuts([reading(5, 9), reading(0, 6)], []) fails InvalidReadings.overlap(5)
  expect cuts([reading(5, 9), reading(5, 9)], []) fails InvalidReadings.overlap(5)
  expect cuts([], [siren(0, 1)]) fails InvalidReadings.no_readings
}

type Gap = Int where 0 <= it <= 4
type Length = Int where 1 <= it <= 15
type Start = Int where 0 <= it <= 60

test "each second is used as it would be if it were looked at alone" (
  steps: List<(Gap, Length)>,
  sirens: List<(Start, Length)>,
) {
  var readings: List<Reading> = [reading(0, 1)], end = 1
  for (gap, length) in steps {
    readings.push(reading(end + gap, end + gap + length))
    end += gap + length
  }

  all_cuts =
    cuts(readings.reversed(), sirens.map(((start, length)) => siren(start, start + length)))
  for second in 0..end + 5 {
    uses = all_cuts.filter(cut => cut.0 <= second < cut.1).map(cut => cut.2)
    period = if second < 20 { first_night } else if second < 40 { first_day } else { second_night }
    if not readings.any(one => one.span.start <= second < one.span.end) {
      expect uses.is_empty()
    } else if sirens.any(((start, length)) => start <= second < start + length) {
      expect uses is [:excluded(_)]
    } else {
      expect uses == [:rated(period)]
    }
  }
}
