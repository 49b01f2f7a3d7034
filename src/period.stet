// The time that a budget runs for, and which reports belong to it.

pub data Period { start: Moment, end: Moment }

pub type Place = earlier | current | later

// A report as of the very start closes the period before, and one as of the end closes this one.
pub fn Period.place_of(self, as_of: Moment) -> Place {
  if as_of <= @start { :earlier } else if as_of <= @end { :current } else { :later }
}

pub fn Period.has(self, as_of: Moment) -> Bool {
  claim result == (@start < as_of <= @end)

  @place_of(as_of) is :current
}

// The part of it that has gone by that moment.
pub fn Period.up_to(self, moment: Moment) -> Period {
  Period { start: @start, end: min(moment, @end) }
}
