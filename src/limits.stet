// Shares what's left of a client's budget among its campaigns, and then among the days left.
import ./money { Amount, Money, Part, Step, divide, divide_within, is_share }
import ./rounding { is_rounding_of, round_days }

pub type Share = Int where it > 0

// What the sharing needs to know about a campaign.
pub data Ask {
  // What it has spent, including the estimate.
  used: Money,
  // The total that a manager has fixed for it, which includes `used`.
  lock: Amount?,
  share: Share,
  // How costly each of the days left normally is, and its range from floor to ceiling. They're all
  // 0 for a day with no scheduled time.
  days: List<Part>,
}

pub fn Ask.can_run(self) -> Bool { @days.any(day => day.weight > 0) }

// Whether it takes a part of what the locks leave.
pub fn Ask.is_open(self) -> Bool { @lock is none and @can_run() }

// What its ceiling still allows.
pub fn Ask.room(self) -> Money {
  claim result == @exact_room()

  @days.sum(day => day.most)
}

// What its floor asks for in all of the days left.
pub fn Ask.floor(self) -> Money {
  claim result == @exact_floor()

  if @lock is none { @days.sum(day => day.least) } else { 0 }
}

// What its lock still needs, as far as its ceiling allows.
pub fn Ask.held(self) -> Money {
  claim result == @exact_held()

  if @lock is some(total) { min(max(total - @used, 0), @room()) } else { 0 }
}

// Returns each campaign's limit for each of the days left, rounded to `step` if there is one.
pub fn propose(left: Money, asks: [Ask], step: Step? = none) -> List<List<Money>> {
  require left >= 0, asks.all(ask => ask.used >= 0)

  claim result.size == asks.size
  claim every i in 0..asks.size { result[i].size == asks[i].days.size }

  // **Never over.** No limit is negative, and together they're at most what's left.
  claim result.all(days => days.all(limit => limit >= 0))
  claim result.sum(days => days.sum()) <= left

  // **No ceiling is passed.**
  claim every i in 0..asks.size {
    every day in 0..result[i].size { result[i][day] <= asks[i].days[day].most }
  }

  // **Nothing is stranded** while an unlocked campaign has room.
  claim every i in 0..asks.size {
    if asks[i].lock is none and result[i].sum() < asks[i].exact_room() {
      result.sum(days => days.sum()) == left
    }
  }

  // **Locks hold** if there's enough for all of them.
  claim if asks.sum(ask => ask.exact_held()) <= left {
    every i in 0..asks.size {
      asks[i].lock is none or result[i].sum() == asks[i].exact_held()
    }
  }

  // Otherwise they take all that's left, and are cut in the same proportion.
  claim if asks.sum(ask => ask.exact_held()) > left {
    result.sum(days => days.sum()) == left and every i in 0..asks.size {
      is_share(
        result[i].sum(),
        left,
        asks[i].exact_held().units,
        asks.sum(ask => ask.exact_held()).units,
      )
    }
  }

  // **Floors hold** if the locks leave enough for all of them.
  claim if asks.sum(ask => ask.exact_held()) + asks.sum(ask => ask.exact_floor()) <= left {
    every i in 0..asks.size {
      every day in 0..result[i].size {
        asks[i].lock is not none or result[i][day] >= asks[i].days[day].least
      }
    }
  }

  // **A day off gets nothing.**
  claim every i in 0..asks.size {
    every day in 0..result[i].size { asks[i].days[day].weight > 0 or result[i][day] == 0 }
  }

  // A step rounds only after the campaigns' amounts and days have been settled without it.
  claim every i in 0..asks.size {
    unrounded = asks[i].spread(allot(left, asks)[i])
    match step {
      some(multiple) => is_rounding_of(result[i], unrounded, multiple)
      none => result[i] == unrounded
    }
  }

  amounts = allot(left, asks)
  unrounded = List.filled_by(asks.size, i => asks[i].spread(amounts[i]))
  multiple = step else return unrounded

  are_floors_paid = every i, ask in asks { amounts[i] >= ask.floor() }
  List.filled_by(asks.size, i => {
    round_days(unrounded[i], asks[i].ranges(are_floors_paid), multiple)
  })
}

// The range that each day has to stay in. A floor doesn't count if it's cut, or under a lock.
fn Ask.ranges(self, are_floors_paid: Bool) -> List<Part> {
  if @lock is none and are_floors_paid { @days } else { @days.map(day => Part { ..day, least: 0 }) }
}

// Shares the campaign's amount among its days.
fn Ask.spread(self, amount: Money) -> List<Money> {
  proved require 0 <= amount <= @exact_room()

  claim result.size == @days.size and result.sum() == amount
  claim every i, day in @days { 0 <= result[i] <= day.most }
  claim if @lock is none and amount >= @exact_floor() {
    every i, day in @days { result[i] >= day.least }
  }

  if @lock is not none {
    divide_within(amount, @days.map(day => Part { ..day, least: 0 }))
  } else if amount < @floor() {
    cut_to(amount, @days.map(day => day.least))
  } else {
    divide_within(amount, @days)
  }
}

// Returns each campaign's amount for all of the days left.
fn allot(left: Money, asks: [Ask]) -> List<Money> {
  require left >= 0, asks.all(ask => ask.used >= 0)

  claim result.size == asks.size and result.sum() <= left
  claim every i in 0..asks.size { 0 <= result[i] <= asks[i].exact_room() }
  claim every i in 0..asks.size {
    if asks[i].lock is none and result[i] < asks[i].exact_room() { result.sum() == left }
  }

  claim if asks.sum(ask => ask.exact_held()) <= left {
    every i in 0..asks.size { asks[i].lock is none or result[i] == asks[i].exact_held() }
  }

  claim if asks.sum(ask => ask.exact_held()) > left {
    result.sum() == left and every i in 0..asks.size {
      is_share(result[i], left, asks[i].exact_held().units, asks.sum(ask => ask.exact_held()).units)
    }
  }

  claim if asks.sum(ask => ask.exact_held()) + asks.sum(ask => ask.exact_floor()) <= left {
    every i in 0..asks.size { result[i] >= asks[i].exact_floor() }
  }

  held = asks.map(ask => ask.held())

  // The budget comes before the locks, which are all cut in the same proportion.
  if held.sum() > left { return cut_to(left, held) }

  shared = share_spare(left - held.sum(), asks)
  List.filled_by(asks.size, i => held[i] + shared[i])
}

// Shares what the locks leave. If it doesn't cover the floors, they're cut in the same proportion.
fn share_spare(spare: Money, asks: [Ask]) -> List<Money> {
  require spare >= 0, asks.all(ask => ask.used >= 0)

  claim result.size == asks.size and result.sum() <= spare
  claim every i, ask in asks {
    0 <= result[i] <= ask.exact_room() and (ask.lock is none or result[i] == 0)
  }

  claim every i, ask in asks {
    if ask.lock is none and result[i] < ask.exact_room() { result.sum() == spare }
  }

  claim if asks.sum(ask => ask.exact_floor()) <= spare {
    every i, ask in asks { result[i] >= ask.exact_floor() }
  }

  // A floor is for each day, so the sum of many can be too large for Money.
  floors = asks.map(ask => ask.floor())
  if floors.sum(floor => i128(floor.units)) > spare.units { return cut_to(spare, floors) }
  level_up(spare, asks)
}

// Cuts all that's asked for in the same proportion, so that it adds up to `amount`.
fn cut_to(amount: Money, asked: [Money]) -> List<Money> {
  proved require 0 <= amount < asked.sum(), asked.all(each => each >= 0)

  claim result.size == asked.size and result.sum() == amount
  claim every i, each in asked { is_share(result[i], amount, each.units, asked.sum().units) }
  claim every i, each in asked { 0 <= result[i] <= each }

  divide(amount, asked.map(each => each.units))
}

// Gives `spare` to the open campaigns so that their totals for the period end up in proportion to
// their shares, which lets one that's behind catch up. But no total can be below what's been spent
// and the floor, or above what's been spent and the ceiling.
fn level_up(spare: Money, asks: [Ask]) -> List<Money> {
  proved require spare >= asks.sum(ask => ask.exact_floor()), asks.all(ask => ask.used >= 0)

  claim result.size == asks.size and result.sum() <= spare
  claim every i in 0..asks.size {
    if asks[i].is_open() {
      asks[i].exact_floor() <= result[i] <= asks[i].exact_room()
        and (result[i] == asks[i].exact_room() or result.sum() == spare)
    } else {
      result[i] == 0
    }
  }

  used = asks.map(ask => if ask.is_open() { ask.used } else { Money(0) })
  parts = asks.map(ask => if ask.is_open() {
    Part {
      weight: ask.share,
      least: ask.used + ask.floor(),
      most: ask.used + min(ask.room(), spare),
    }
  } else {
    Part {}
  })

  totals = divide_within(min(spare + used.sum(), parts.sum(part => part.most)), parts)
  List.filled_by(asks.size, i => totals[i] - used[i])
}

// **A step changes no campaign's total,** and keeps each of its running totals less than a step
// from what it would be without one.
pub proof fn a_step_keeps_the_totals(left: Money, asks: [Ask], step: Step, position: Int) {
  require left >= 0, asks.all(ask => ask.used >= 0), 0 <= position < asks.size

  claim if propose(left, asks, step) returns rounded {
    if propose(left, asks) returns plain {
      is_rounding_of(rounded[position], plain[position], step)
    }
  }
}

// The claims use these three, since code that adds up money isn't known to return.
pub spec fn Ask.exact_room(self) -> Money {
  claim result >= 0 and (@days.any(day => day.weight > 0) or result == 0)

  @days.sum(day => day.most)
}

pub spec fn Ask.exact_floor(self) -> Money {
  claim 0 <= result <= @exact_room()

  if @lock is none { @days.sum(day => day.least) } else { 0 }
}

pub spec fn Ask.exact_held(self) -> Money {
  claim 0 <= result <= @exact_room()

  if @lock is some(total) and total >= @used { min(total - @used, @exact_room()) } else { 0 }
}
