// Turns the winner into what's recommended, by rounding its count of records as --round asks.
import ./advice { Candidate }
import ./geometry { Geometry, RecordCount }
import ./promise { Promise }
import ./units

// Rounds a count of records to a multiple of `step`.
pub data Rounding { step: RecordCount }

pub Rounding is Shown {
  fn text(self) -> Text { "{@step}" }
}

pub Rounding is FromText {
  misfit = "must be a whole number from 1 to 2^56, such as 100_000"

  fn read(text: Str) -> Rounding? {
    Rounding { step: try RecordCount.of(try units.parse_count(text)) }
  }
}

// Of two multiples that are as near, it's the larger.
pub spec fn Rounding.is_nearest(self, multiple: Int, count: Int) -> Bool {
  multiple % @step == 0 and -@step < 2 * (multiple - count) <= @step
}

// The result may be 0, or more records than any volume can have.
pub fn Rounding.nearest(self, count: RecordCount) -> Int {
  claim every multiple: Int { @is_nearest(multiple, count) == (multiple == result) }

  (count + @step / 2) / @step * @step
}

// What became of the winner's count of records.
pub type Outcome =
  | kept  // No rounding was asked for, or the count isn't a fitted one, or it's round already.
  | rounded(from: RecordCount)
  | refused(nearest: Int)  // That multiple can't be formatted, or would cost a day.

pub data Recommendation { promise: Promise, outcome: Outcome }

// Rounding never costs a day, since what's recommended has to hold as many as anything that was
// tried.
pub fn Recommendation.of(winner: Candidate, asked: Rounding?) -> Recommendation {
  claim result.comes_from(winner, asked)

  // It's refused just when a fitted count is to be rounded, and no volume with the nearest multiple
  // holds the days.
  claim (result.outcome is :refused(_))
    == (winner.rule is :fitted and asked is some(wanted) and not can_round(winner, wanted))

  kept = Recommendation { promise: winner.promise, outcome: :kept }
  rounding = asked else return kept
  records = winner.promise.geometry.records
  nearest = rounding.nearest(records)
  if winner.rule is not :fitted or nearest == records { return kept }

  if with_records(winner.promise, nearest) is some(rounded) and rounded.days >= winner.days() {
    Recommendation { promise: rounded, outcome: :rounded(records) }
  } else {
    Recommendation { ..kept, outcome: :refused(nearest) }
  }
}

// Returns none if the device can't be formatted with this many.
fn with_records(tried: Promise, records: Int) -> Promise? {
  count = try RecordCount.of(records)
  Promise.of(try Geometry.of(tried.geometry.layout, tried.geometry.device_size, count), tried.peak)
}

// It's the winner, rounded if that's asked for and can be done. Its count is said to be rounded
// just when it has changed.
pub spec fn Recommendation.comes_from(self, winner: Candidate, asked: Rounding?) -> Bool {
  is_as_asked = if asked is some(rounding) and can_round(winner, rounding) {
    rounds_to(winner, @promise, rounding)
  } else {
    @promise == winner.promise
  }

  records = winner.promise.geometry.records
  has_changed = @promise.geometry.records != records
  is_as_asked
    and if @outcome is :rounded(from) { has_changed and from == records } else { not has_changed }
}

pub spec fn can_round(winner: Candidate, rounding: Rounding) -> Bool {
  any other: Promise { rounds_to(winner, other, rounding) }
}

// The other volume differs from a fitted winner only in its round count, and loses no day by it.
pub spec fn rounds_to(winner: Candidate, other: Promise, rounding: Rounding) -> Bool {
  tried = winner.promise
  winner.rule is :fitted
    and other.peak == tried.peak
    and other.geometry.is_on(tried.geometry.layout, tried.geometry.device_size)
    and rounding.is_nearest(other.geometry.records, tried.geometry.records)
    and other.days == tried.days
}
