// What's kept of the readings that were read for one bed.
import ./farm { Caution, Limit }
import ./forecast { Doubt, Reading, Temperature }

// Two readings that are further apart than this are never both fresh.
const max_fresh_span_seconds = 60 * farm.max_stale_minutes + forecast.max_skew_seconds

// If reading ran out of bytes, it takes this many earlier readings to show that the whole hour was
// reached. A logger that crashes may write a flood of rubbish, and then a few wrong dates.
pub const min_earlier_readings = 100

pub data History {
  // What the bed is projected from, in written order.
  readings: List<Reading>,
  // Whether more of the last hour's readings may have gone unread.
  is_cut_short: Bool,
  // Every reading at or below the bed's limit, for ending its mark. A last line with a wrong date
  // can leave fresh ones out of `readings`. Which are fresh isn't known until the clock is read.
  frosts: List<Reading>,
}

// What came of reading one bed's logger files.
pub type Findings = found(History) | failed(Doubt)

// Whether there's a time when both would be believed.
pub spec fn could_both_be_fresh(reading: Reading, newest: Reading) -> Bool {
  any now: Moment {
    any caution: Caution {
      forecast.is_fresh(reading, caution, now) and forecast.is_fresh(newest, caution, now)
    }
  }
}

spec fn could_supersede(reading: Reading, newest: Reading) -> Bool {
  reading.at > newest.at and could_both_be_fresh(reading, newest)
}

// Decides which readings are kept. `written` is all that were read, in written order, and the last
// of them counts as the newest. A reading is kept if either of these holds:
//
// - It's dated within 62 minutes of the newest, so it could be fresh and count toward the low.
// - It was written once the last hour had begun, or is the one just before. Whatever their dates,
//   these show if the logger's clock was put back. The hour begins at the first reading that's
//   dated from 60 minutes before the newest to 62 after it.
//
// The rest are dropped, so that a clock that was far ahead long ago is forgiven.
pub fn History.new(written: [Reading], limit: Limit, is_out_of_bytes: Bool) -> History {
  claim result.frosts == written.filter(reading => reading.temperature <= limit)
  claim result.readings.last() == written.last()

  // Nothing is dropped that could begin a trend or be the low, and nothing is made up.
  claim if written.last() is some(newest) {
    every reading in written {
      if forecast.is_in_last_hour(reading, newest) or could_both_be_fresh(reading, newest) {
        result.readings.has(reading)
      }
    }
  }

  claim result.readings.all(reading => written.has(reading))

  // From the start of the last hour, the readings are just as they were written.
  claim if written.last() is some(newest) {
    every at, reading in written {
      if forecast.is_in_last_hour(reading, newest) or could_supersede(reading, newest) {
        result.readings.last_items(written.size - at) == written[at..]
      }
    }
  }

  // What's dropped never gives a bed more time.
  claim if written.last() is some(newest) {
    every seconds: Size {
      every any_limit: Limit {
        every caution: Caution {
          every start: Temperature {
            if forecast.lasts(seconds, start, result.readings, newest, any_limit, caution) {
              forecast.lasts(seconds, start, written, newest, any_limit, caution)
            }
          }
        }
      }
    }
  }

  newest = written.last()
    else return History { readings: [], is_cut_short: is_out_of_bytes, frosts: [] }
  first_of_hour = written.find_where(reading => {
    is_near(reading, newest) and not forecast.is_before_last_hour(reading, newest)
  }) else panic("the newest is in its own hour")

  earlier = written[..max(first_of_hour - 1, 0)]
  History {
    readings: earlier.filter(reading => is_near(reading, newest)) + written[earlier.size..],
    is_cut_short: is_out_of_bytes and earlier.size < min_earlier_readings,
    frosts: written.filter(reading => reading.temperature <= limit),
  }
}

fn is_near(reading: Reading, newest: Reading) -> Bool {
  (newest.at.seconds() - reading.at.seconds()).abs() <= max_fresh_span_seconds
}

// The date of the latest frost that's fresh.
pub fn Findings.last_frost(self, caution: Caution, now: Moment) -> Moment? {
  claim if self is :found(kept) {
    every frost in kept.frosts {
      if forecast.is_fresh(frost, caution, now) { result is some(latest) and frost.at <= latest }
    }
  }

  claim if result is some(latest) {
    self is :found(kept) and any frost in kept.frosts {
      frost.at == latest and forecast.is_fresh(frost, caution, now)
    }
  }

  :found(kept) = self else return none
  fresh = kept.frosts.filter(frost => {
    not forecast.is_stale(frost, caution, now) and not forecast.is_ahead(frost, now)
  })

  fresh.max_by(frost => frost.at)?.at
}
