// Projects one bed's cooling from its readings.
import ./farm { Caution, Fahrenheit, Limit }

// A trend runs from an earlier reading to the newest. A shorter one would be mostly noise.
const min_trend_seconds = 600
const max_trend_seconds = 3600

// With less than this to go by, damage to the start of the hour could too easily hide a fall.
const min_history_seconds = 1800

// A logger's clock may be this far ahead of the server's.
pub const max_skew_seconds = 120

// The range refuses the -999 and the like that loggers write for a broken probe.
pub type Temperature = Fahrenheit where -60 <= it <= 140

pub data Reading { at: Moment, temperature: Temperature }

// Why a bed can't be projected.
pub table Doubt | words: Str {
  no_readings   | "no readings"
  stale         | "stale readings"
  too_few       | "too few readings"
  cut_short     | "too much logged in the last hour"
  clock_ahead   | "logger clock ahead"
  out_of_order  | "readings out of order"
  bad_reading   | "last reading is bad"
  unreadable    | "logger files unreadable"
}

// `temperature` is the newest reading's, and `low` is the coldest fresh one's. `minutes_left`
// counts from now, is rounded down, and is 0 for a bed whose low is at its limit already.
pub data Projection { temperature: Temperature, low: Temperature, minutes_left: Size }

pub type Outlook = projected(Projection) | unknown(Doubt)

// Whether a reading is recent enough to go by, and isn't dated in the future.
pub spec fn is_fresh(reading: Reading, caution: Caution, now: Moment) -> Bool {
  -120 <= now.seconds() - reading.at.seconds() <= 60 * caution.stale_minutes
}

// Whether a fresh reading has this temperature, and none is colder.
spec fn is_low(low: Temperature, readings: [Reading], caution: Caution, now: Moment) -> Bool {
  readings.any(reading => is_fresh(reading, caution, now) and reading.temperature == low)
    and every reading in readings {
      if is_fresh(reading, caution, now) { low <= reading.temperature }
    }
}

pub spec fn is_in_last_hour(reading: Reading, newest: Reading) -> Bool {
  0 <= newest.at.seconds() - reading.at.seconds() <= 60 * 60
}

spec fn is_trend(earlier: Reading, newest: Reading) -> Bool {
  10 * 60 <= newest.at.seconds() - earlier.at.seconds() <= 60 * 60
}

// Whether there's a reading from 30 to 60 minutes before the newest.
pub spec fn has_half_an_hour(readings: [Reading], newest: Reading) -> Bool {
  readings.any(earlier => 30 * 60 <= newest.at.seconds() - earlier.at.seconds() <= 60 * 60)
}

// Whether the readings go back over time that a fresh one had already covered, and tell it
// differently. A clock's small correction doesn't count, and nor does a repeated reading.
pub spec fn has_two_accounts(
  readings: [Reading],
  newest: Reading,
  caution: Caution,
  now: Moment,
) -> Bool {
  any later in 0..readings.size {
    is_in_last_hour(readings[later], newest)
      and not readings[..later].has(readings[later])
      and any earlier in readings[..later] {
        is_fresh(earlier, caution, now)
          and earlier.at.seconds() - readings[later].at.seconds() > 120
      }
  }
}

// Whether a bed that was at `start` at the time of its newest reading won't have passed its limit
// `seconds` later, whether it cools at the grower's minimum rate or follows any one of its trends.
pub spec fn lasts(
  seconds: Int,
  start: Temperature,
  readings: [Reading],
  newest: Reading,
  limit: Limit,
  caution: Caution,
) -> Bool {
  margin = start.units - limit.units
  caution.min_fall_per_hour.units * seconds <= margin * 3600 and every earlier in readings {
    if is_trend(earlier, newest) {
      fall = earlier.temperature.units - newest.temperature.units
      fall * seconds <= margin * (newest.at.seconds() - earlier.at.seconds())
    }
  }
}

// Whether a reading was taken too long before the newest to begin a trend.
pub fn is_before_last_hour(reading: Reading, newest: Reading) -> Bool {
  newest.at.seconds() - reading.at.seconds() > max_trend_seconds
}

// `readings` are in the order that the logger wrote them.
pub fn outlook(readings: [Reading], limit: Limit, caution: Caution, now: Moment) -> Outlook {
  // A bed is projected exactly when its last reading is its newest and is fresh, and either a
  // fresh one is at the limit already or there's half an hour of them, in the hour's only account.
  claim (result is :projected(_))
    == (readings.last() is some(newest)
      and is_fresh(newest, caution, now)
      and readings.all(reading => reading.at <= newest.at)
      and (readings.any(reading => is_fresh(reading, caution, now) and reading.temperature <= limit)
        or (has_half_an_hour(readings, newest)
          and not has_two_accounts(readings, newest, caution, now))))

  // The bed lasts for as long as it's said to, and not for a minute longer.
  claim if result is :projected(projection) and readings.last() is some(newest) {
    promised = max(now.seconds() - newest.at.seconds(), 0) + 60 * projection.minutes_left
    projection.temperature == newest.temperature
      and is_low(projection.low, readings, caution, now)
      and (projection.minutes_left == 0
        or lasts(promised, projection.low, readings, newest, limit, caution))
      and not lasts(promised + 60, projection.low, readings, newest, limit, caution)
  }

  // It never gets more time than any one fresh reading would give it, such as the newest.
  claim if result is :projected(projection) and readings.last() is some(newest) {
    promised = max(now.seconds() - newest.at.seconds(), 0) + 60 * projection.minutes_left
    projection.minutes_left == 0 or every reading in readings {
      every seconds: Size {
        if is_fresh(reading, caution, now) and seconds <= promised {
          lasts(seconds, reading.temperature, readings, newest, limit, caution)
        }
      }
    }
  }

  // A bed that's freezing is never given time to spare, however fast it's warming.
  claim if result is :projected(projection) and projection.low <= limit {
    projection.minutes_left == 0
  }

  newest = readings.last() else return :unknown(:no_readings)
  if readings.any(reading => reading.at > newest.at) { return :unknown(:out_of_order) }

  age = now.seconds() - newest.at.seconds()
  if is_ahead(newest, now) { return :unknown(:clock_ahead) }
  if is_stale(newest, caution, now) { return :unknown(:stale) }

  temperature = newest.temperature
  low = low_of(readings, caution, now)
  if low <= limit {
    return :projected(Projection { temperature, low, minutes_left: 0 })
  }

  if goes_back(readings, newest, caution, now) { return :unknown(:out_of_order) }

  seconds = seconds_to_limit(low, readings, newest, limit, caution) else return :unknown(:too_few)
  :projected(Projection { temperature, low, minutes_left: max(seconds - max(age, 0), 0) / 60 })
}

// For readings that may lack the start of the hour, where the steepest fall could be. They can only
// show that a bed is at its limit.
pub fn cut_short_outlook(
  readings: [Reading],
  limit: Limit,
  caution: Caution,
  now: Moment,
) -> Outlook {
  claim (result is :projected(_))
    == (outlook(readings, limit, caution, now) is :projected(seen) and seen.low <= limit)
  claim if result is :projected(projection) {
    projection.minutes_left == 0 and result == outlook(readings, limit, caution, now)
  }

  match outlook(readings, limit, caution, now) {
    :projected(projection) if projection.low <= limit => :projected(projection)
    :projected(_) | :unknown(:too_few) => :unknown(:cut_short)
    :unknown(doubt) => :unknown(doubt)
  }
}

// The files can't say which of two fresh readings is true, so a bed is judged by the colder.
fn low_of(readings: [Reading], caution: Caution, now: Moment) -> Temperature {
  proved require readings.last() is some(newest)
    and is_fresh(newest, caution, now)
    and readings.all(reading => reading.at <= newest.at)
  claim is_low(result, readings, caution, now)

  fresh = readings.filter(reading => not is_stale(reading, caution, now))
  coldest = fresh.min_by(reading => reading.temperature) else panic("the newest is fresh")
  coldest.temperature
}

pub fn is_stale(reading: Reading, caution: Caution, now: Moment) -> Bool {
  now.seconds() - reading.at.seconds() > 60 * caution.stale_minutes
}

pub fn is_ahead(reading: Reading, now: Moment) -> Bool {
  reading.at.seconds() - now.seconds() > max_skew_seconds
}

// Two probes that log into one folder look like this, and the last to be read may be the warmer.
fn goes_back(readings: [Reading], newest: Reading, caution: Caution, now: Moment) -> Bool {
  proved require readings.all(reading => reading.at <= newest.at), is_fresh(newest, caution, now)
  claim result == has_two_accounts(readings, newest, caution, now)

  fresh_from = now.seconds() - 60 * caution.stale_minutes
  var seen = Set<Reading>(), latest = Int.min_value()
  for at, reading in readings {
    invariant every other: Reading { seen.has(other) == readings[..at].has(other) }
    invariant readings[..at].all(earlier => earlier.at.seconds() <= latest)
    invariant latest == Int.min_value()
      or readings[..at].any(earlier => earlier.at.seconds() == latest)

    is_new = seen.add(reading)
    is_behind = latest >= fresh_from and latest - reading.at.seconds() > max_skew_seconds
    if is_new and is_behind and not is_before_last_hour(reading, newest) { return true }
    latest = max(latest, reading.at.seconds())
  }

  false
}

// Counts from the newest reading's time, with the bed falling from its low at the steepest of its
// trends. An average over the hour would hide a fall that has only just begun. Returns none if
// there's under half an hour to go by.
fn seconds_to_limit(
  low: Temperature,
  readings: [Reading],
  newest: Reading,
  limit: Limit,
  caution: Caution,
) -> Int? {
  require low > limit
  claim (result is not none) == has_half_an_hour(readings, newest)
  claim if result is some(longest) {
    0 <= longest <= 1 << 32 and every seconds: Size {
      lasts(seconds, low, readings, newest, limit, caution) == (seconds <= longest)
    }
  }

  margin = low.units - limit.units
  var soonest = margin * 3600 / caution.min_fall_per_hour.units, has_enough = false
  for at, earlier in readings {
    invariant every seconds: Size {
      lasts(seconds, low, readings[..at], newest, limit, caution) == (seconds <= soonest)
    }

    span = newest.at.seconds() - earlier.at.seconds()
    if span < min_trend_seconds or span > max_trend_seconds { continue }
    if span >= min_history_seconds { has_enough = true }
    fall = earlier.temperature.units - newest.temperature.units
    if fall > 0 { soonest = min(soonest, margin * span / fall) }
  }

  if has_enough { soonest } else { none }
}
