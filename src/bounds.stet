// The most and the least that a manager wants a campaign to be given in a day.
import ./money { Amount, largest_amount }

pub type Bound = ceiling | floor

pub data Bounds { ceiling: Amount? = none, floor: Amount? = none }
  where (floor else 0) <= (ceiling else largest_amount), "the floor is above the ceiling"

// A change that's refused, since it would put the floor above the ceiling.
pub data Crossed { ceiling: Amount, floor: Amount }

// Sets one of the two, or removes it if `amount` is none.
pub fn Bounds.changed(self, bound: Bound, amount: Amount?) -> Bounds {
  (ceiling, floor) = match bound {
    :ceiling => (amount, @floor)
    :floor => (@ceiling, amount)
  }

  if ceiling is some(most) and floor is some(least) and least > most {
    fail Crossed { ceiling: most, floor: least }
  }

  Bounds { ceiling, floor }
}
