// The hours of the week in which a campaign is scheduled to run.
import ./week { Hour, day_names, hours_in_week }

pub data Schedule { is_on: [Bool; hours_in_week] }

pub fn Schedule.always() -> Schedule { Schedule { is_on: [true; hours_in_week] } }

// Reads rules such as "mon-fri 9-17; sat 10-14". A rule has days, hours or both, and a blank
// schedule has every hour. Hours such as 22-2 run on into the next day.
pub fn Schedule.parse(text: Str) -> Schedule? {
  if text.is_blank() { return Schedule.always() }

  var is_on = [false; hours_in_week]
  for rule in text.split(';') {
    (days, hours) = match rule.words().list() {
      [word] if word[0].is_digit() => ("mon-sun", word)
      [word] => (word, "0-24")
      [first, second] => (first, second)
      else => return none
    }

    (first_day, day_count) = try parse_days(days)
    (first_hour, hour_count) = try parse_hours(hours)
    for day in first_day..first_day + day_count {
      for hour in first_hour..first_hour + hour_count {
        is_on[(day * 24 + hour) % hours_in_week] = true
      }
    }
  }

  Schedule { is_on }
}

pub fn Schedule.has(self, hour: Hour) -> Bool { @is_on[hour] }

pub fn Schedule.add(edit self, other: Schedule) {
  claim every hour in 0..hours_in_week { @is_on[hour] == ((old @is_on)[hour] or other.is_on[hour]) }

  for hour in 0..hours_in_week {
    if other.has(hour) { @is_on[hour] = true }
  }
}

// Returns the first day, where 0 is Monday, and the number of days.
fn parse_days(text: Str) -> (Int, Int)? {
  (from, to) = text.cut('-')
  first = try parse_day(from)
  last = try parse_day(to else from)
  (first, (last - first).floor_mod(7) + 1)
}

fn parse_day(text: Str) -> Int? {
  day_names.find_where(name => name.equals_no_case_ascii(text))
}

// Returns the first hour and the number of hours.
fn parse_hours(text: Str) -> (Int, Int)? {
  (from, some(to)) = text.cut('-') else return none
  start = try from.parse_digits(10)
  end = try to.parse_digits(10)
  if start > 23 or end > 24 or start == end { return none }
  (start, if start < end { end - start } else { end + 24 - start })
}
