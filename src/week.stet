// The hours of the week on a client's clocks, and how much of each a stretch of time covers.
import zone { Zone }

pub const hours_in_week = 168
pub const seconds_in_hour = 3600
const seconds_in_week = hours_in_week * seconds_in_hour

// 1970 began on a Thursday.
const monday_to_epoch = 3 * 24 * seconds_in_hour

pub const day_names: [Str; 7] = ["Mon", "Tue", "Wed", "Thu", "Fri", "Sat", "Sun"]

// An hour of the week, where 0 begins at midnight on Monday morning.
pub type Hour = Int where 0 <= it < hours_in_week

// Time that falls in one hour of the week. It can come from several weeks.
pub data Span { hour: Hour, seconds: Size }

// Splits the time from `start` to `end` by the hour that the zone's clocks show. An hour that they
// skip isn't counted, and one that they repeat is counted twice. It's empty unless `end` is later.
pub fn spans_between(clocks: Zone, start: Moment, end: Moment) -> List<Span> {
  var spans = List<Span>(), at = start
  while at < end {
    until = min(clocks.next_change(at) else end, end)
    shift = clocks.offset_at(at).seconds + monday_to_epoch
    add_spans(edit spans, at.seconds() + shift, until.seconds() + shift)
    at = until
  }

  spans
}

// `start` and `end` count seconds from a Monday's midnight, with no clock change between them.
fn add_spans(edit spans: List<Span>, start: Int, end: Int) {
  weeks = (end - start) / seconds_in_week
  if weeks > 0 {
    for hour in 0..hours_in_week { spans.push(Span { hour, seconds: weeks * seconds_in_hour }) }
  }

  var at = start + weeks * seconds_in_week
  while at < end {
    hours = at.floor_div(seconds_in_hour)
    until = min((hours + 1) * seconds_in_hour, end)
    spans.push(Span { hour: hours.floor_mod(hours_in_week), seconds: until - at })
    at = until
  }
}
