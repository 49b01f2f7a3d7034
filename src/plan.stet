// What a review proposes for one campaign, and how that campaign is doing.
import ./bounds { Bound }
import ./clients { Client }
import ./money { Money }
import ./pace { Goal, Pace }
import ./status { Status, is_over }

pub data Plan {
  status: Status,
  goal: Goal,
  // It's none until there's a report, and if the campaign has ended.
  pace: Pace?,
  // What its lock asks for in the days left, as far as its ceiling allows.
  held: Money,
  // What its floor asks for in the days left. It's 0 while it's locked.
  floor_total: Money,
  // One for each of the days left. Today's is for the rest of today.
  limits: List<Money>,
  // What it's likely to have spent by the period's end, under those limits.
  forecast: Money,
}

// What it will have spent in the period if it uses all of its limits.
pub fn Plan.planned_total(self) -> Money { @status.used() + @limits.sum() }

// The bound that its limit is at, on the day at this position among the days left.
pub fn Plan.bound_reached(self, position: Size) -> Bound? {
  (day, limit) = (@status.days[position], @limits[position])
  if day.weight == 0 { return none }
  if @status.bounds.ceiling is not none and limit == day.most { return :ceiling }
  if @status.bounds.floor is not none and @status.lock is none and limit == day.least {
    return :floor
  }

  none
}

pub spec fn Plan.keeps_to_ceiling(self) -> Bool {
  @limits.size == @status.days.size and every i, day in @status.days { @limits[i] <= day.most }
}

pub spec fn Plan.keeps_to_floor(self) -> Bool {
  @limits.size == @status.days.size and every i, day in @status.days { @limits[i] >= day.least }
}

pub spec fn Plan.has_room(self) -> Bool { @limits.sum() < @status.days.sum(day => day.most) }

pub spec fn Plan.has_fair_pace(self, client: Client) -> Bool {
  if @status.has_ended { return @pace is none }
  known = @status.spending.standing else return @pace is none
  @pace is some(judged)
    and judged.is_fair(client, @status.campaign, @status.spending.rhythm, @goal, known)
}

pub spec fn Plan.ends_with_its_time(self, client: Client, now: Moment) -> Bool {
  @status.has_ended == is_over(client, @status.campaign, now)
    and (not @status.has_ended or @goal == @status.reported + @status.estimated)
}
