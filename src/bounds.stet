// The most and the least that a manager wants a campaign to be given in a day.
import ./money { Amount, Money, Part, largest_amount }

pub table Bound | mark: Str {
  ceiling       | "▲"
  floor         | "▼"
}

pub data Bounds { ceiling: Amount? = none, floor: Amount? = none }
  where (floor else 0) <= (ceiling else largest_amount), "the floor is above the ceiling"

// A change that's refused, since it would put the floor above the ceiling.
pub data Crossed { ceiling: Amount, floor: Amount }

pub fn Bounds.get(self, bound: Bound) -> Amount? {
  match bound {
    :ceiling => @ceiling
    :floor => @floor
  }
}

// Sets one of the two, or removes it if `amount` is none.
pub fn Bounds.changed(self, bound: Bound, amount: Amount?) -> Bounds {
  claim fails == match bound {
    :ceiling => amount is some(most) and (@floor else 0) > most
    :floor => @ceiling is some(most) and (amount else 0) > most
  }

  claim if succeeds {
    every each: Bound {
      result.get(each) == if each == bound { amount } else { @get(each) }
    }
  }

  (ceiling, floor) = match bound {
    :ceiling => (amount, @floor)
    :floor => (@ceiling, amount)
  }

  if ceiling is some(most) and floor is some(least) and least > most {
    fail Crossed { ceiling: most, floor: least }
  }

  Bounds { ceiling, floor }
}

// The range for one day's limit. `whole` is the weight of that day's scheduled time, and `left` is
// that of the part that's still to come.
pub fn Bounds.for_day(self, left: Size, whole: Size) -> Part {
  require left <= whole

  claim result.weight == left and result.least.units == cents_of(@floor else 0, left, whole)
  claim match @ceiling {
    some(daily) => result.most.units == cents_of(daily, left, whole)
    none => left == 0 or result.most == largest_amount
  }

  if left == 0 { return Part {} }

  // No budget or lock is above the largest amount, so that's as good as no ceiling.
  most = if @ceiling is some(daily) { cut(daily, left, whole) } else { largest_amount }
  Part { weight: left, least: cut(@floor else 0, left, whole), most }
}

fn cut(daily: Amount, left: Size, whole: Size) -> Money {
  require 0 < left <= whole

  Money(daily).mul_div(left, whole, :down) else never
}

// The part of a daily bound that's for what's left of a day, rounded down.
pub spec fn cents_of(daily: Money, left: Int, whole: Int) -> Int {
  if whole > 0 { daily.units * left / whole } else { 0 }
}
