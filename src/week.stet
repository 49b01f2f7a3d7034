// The hours of the week on a client's clocks, and how much of each a stretch of time covers.
import zone { Zone }

pub const hours_in_week = 168
pub const seconds_in_hour = 3600
const seconds_in_week = hours_in_week * seconds_in_hour

// 1970 began on a Thursday.
const monday_to_epoch = 3 * 24 * seconds_in_hour

pub const day_names: [Str; 7] = ["Mon", "Tue", "Wed", "Thu", "Fri", "Sat", "Sun"]

// An hour of the week, where 0 begins at midnight on Monday morning.
pub type Hour = Int where 0 <= it < hours_in_week

// Time that falls in one hour of the week. It can come from several weeks.
pub data Span { hour: Hour, seconds: Size }

// Splits the time from `start` to `end` by the hour that the zone's clocks show. An hour that they
// skip isn't counted, and one that they repeat is counted twice. It's empty unless `end` is later.
pub fn spans_between(clocks: Zone, start: Moment, end: Moment) -> List<Span> {
  claim result.all(span => span.seconds > 0)
  claim every hour: Hour {
    seconds_in(result, hour)
      == seconds_between(start, end).count(second => hour_at(clocks, second) == hour)
  }

  var spans = List<Span>(), at = start
  while at < end {
    invariant start <= at <= max(start, end) and spans.all(span => span.seconds > 0)
    invariant every hour: Hour {
      seconds_in(spans, hour)
        == seconds_between(start, at).count(second => hour_at(clocks, second) == hour)
    }

    until = min(clocks.next_change(at) else end, end)
    shift = clocks.offset_at(at).seconds + monday_to_epoch
    prove every second in at.seconds()..until.seconds() {
      hour_at(clocks, second) == hour_of(second + shift)
    }

    prove every hour: Hour {
      seconds_between(at, until).count(second => hour_at(clocks, second) == hour)
        == seconds_before(until.seconds() + shift, hour)
          - seconds_before(at.seconds() + shift, hour)
    } by {
      count_on_steady_clocks(clocks, at.seconds(), until.seconds(), shift, hour)
    }

    add_spans(edit spans, at.seconds() + shift, until.seconds() + shift)
    at = until
  }

  spans
}

// `start` and `end` count seconds from a Monday's midnight, with no clock change between them.
fn add_spans(edit spans: List<Span>, start: Int, end: Int) {
  proved require start <= end

  claim if (old spans).all(span => span.seconds > 0) { spans.all(span => span.seconds > 0) }
  claim every hour: Hour {
    seconds_in(spans, hour) - seconds_in(old spans, hour)
      == seconds_before(end, hour) - seconds_before(start, hour)
  }

  weeks = (end - start) / seconds_in_week
  if weeks > 0 {
    for hour in 0..hours_in_week {
      invariant every other: Hour {
        seconds_in(spans, other) - seconds_in(old spans, other)
          == if other < hour { weeks * seconds_in_hour } else { 0 }
      }

      spans.push(Span { hour, seconds: weeks * seconds_in_hour })
    }
  }

  var at = start + weeks * seconds_in_week
  while at < end {
    invariant every hour: Hour {
      seconds_in(spans, hour) - seconds_in(old spans, hour)
        == seconds_before(at, hour) - seconds_before(start, hour)
    }

    hours = at.floor_div(seconds_in_hour)
    until = min((hours + 1) * seconds_in_hour, end)
    spans.push(Span { hour: hours.floor_mod(hours_in_week), seconds: until - at })
    at = until
  }
}

// Claims count time in whole seconds, which are numbered from the start of 1970.
pub spec fn seconds_between(start: Moment, end: Moment) -> List<Int> {
  range_list(start.seconds(), end.seconds())
}

// The hour that the clocks show as that second ends.
pub spec fn hour_at(clocks: Zone, second: Int) -> Int {
  opaque

  claim 0 <= result < hours_in_week

  micros = Int.of(second * 1_000_000 + 999_999) else return 0
  moment = Moment.checked_from_micros(micros) else return 0
  hour_of(second + clocks.offset_at(moment).seconds + monday_to_epoch)
}

pub spec fn seconds_in(spans: [Span], hour: Int) -> Int {
  spans.sum(span => if span.hour == hour { span.seconds } else { 0 })
}

spec fn hour_of(since_monday: Int) -> Int {
  since_monday.floor_mod(seconds_in_week) / seconds_in_hour
}

// How many of the seconds since a Monday's midnight were in this hour.
spec fn seconds_before(since_monday: Int, hour: Int) -> Int {
  this_week = since_monday.floor_mod(seconds_in_week) - hour * seconds_in_hour
  since_monday.floor_div(seconds_in_week) * seconds_in_hour
    + min(max(this_week, 0), seconds_in_hour)
}

proof fn count_on_steady_clocks(clocks: Zone, from: Int, to: Int, shift: Int, hour: Hour) {
  require from <= to,
    every second in from..to { hour_at(clocks, second) == hour_of(second + shift) }
  decreases to - from

  claim range_list(from, to).count(second => hour_at(clocks, second) == hour)
    == seconds_before(to + shift, hour) - seconds_before(from + shift, hour)

  if from < to { count_on_steady_clocks(clocks, from, to - 1, shift, hour) }
}
