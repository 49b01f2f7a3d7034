// Values that several modules' tests need.
import time
import tzdata
import zone { Zone }

// A time in UTC, such as "2027-01-04 09:00". That day is a Monday.
pub fn utc(text: Str) -> Moment {
  time.parse("{text.replace(" ", "T")}:00Z") else panic("that isn't a time")
}

pub fn zone_named(name: Str) -> Zone { tzdata.load(name) else panic("that isn't a zone") }
