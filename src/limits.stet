// Shares what's left of a client's budget among its campaigns, and then among the days left.
import ./money { Amount, Money, divide, is_share }

pub type Share = Int where it > 0

// What the sharing needs to know about a campaign.
pub data Ask {
  // What it has spent, including the estimate.
  used: Money,
  // The total that a manager has fixed for it, which includes `used`.
  lock: Amount?,
  share: Share,
  // How costly each of the days left normally is. It's 0 for a day with no scheduled time.
  day_weights: List<Size>,
}

pub fn Ask.can_run(self) -> Bool { @day_weights.any(weight => weight > 0) }

// Whether it takes a part of what the locks leave.
pub fn Ask.is_open(self) -> Bool { @lock is none and @can_run() }

// What its lock still needs.
pub fn Ask.held(self) -> Money {
  claim result >= 0
  claim if @lock is some(total) and total >= @used and @day_weights.any(weight => weight > 0) {
    @used + result == total
  } else {
    result == 0
  }

  if @lock is some(total) and @can_run() { max(total - @used, 0) } else { 0 }
}

// Returns each campaign's limit for each of the days left.
pub fn propose(left: Money, asks: [Ask]) -> List<List<Money>> {
  require left >= 0, asks.all(ask => ask.used >= 0)

  claim result.size == asks.size
  claim every i in 0..asks.size { result[i].size == asks[i].day_weights.size }

  // **Never over.** No limit is negative, and together they're at most what's left.
  claim result.all(days => days.all(limit => limit >= 0))
  claim result.sum(days => days.sum()) <= left

  // **Nothing is stranded** while an unlocked campaign can run.
  claim if asks.any(ask => ask.is_open()) { result.sum(days => days.sum()) == left }

  // **Locks hold** if there's enough for all of them.
  claim if asks.sum(ask => ask.held()) <= left {
    every i in 0..asks.size { asks[i].lock is none or result[i].sum() == asks[i].held() }
  }

  // Otherwise they take all that's left, and are cut in the same proportion.
  claim if asks.sum(ask => ask.held()) > left {
    result.sum(days => days.sum()) == left and every i in 0..asks.size {
      is_share(result[i].sum(), left, asks[i].held().units, asks.sum(ask => ask.held()).units)
    }
  }

  // **A day off gets nothing.**
  claim every i in 0..asks.size {
    every day in 0..result[i].size { asks[i].day_weights[day] > 0 or result[i][day] == 0 }
  }

  amounts = allot(left, asks)
  List.filled_by(asks.size, i => divide(amounts[i], asks[i].day_weights))
}

// Returns each campaign's amount for all of the days left.
fn allot(left: Money, asks: [Ask]) -> List<Money> {
  require left >= 0, asks.all(ask => ask.used >= 0)

  claim result.size == asks.size and result.sum() <= left
  claim every i in 0..asks.size { result[i] >= 0 and (asks[i].can_run() or result[i] == 0) }
  claim if asks.any(ask => ask.is_open()) { result.sum() == left }
  claim if asks.sum(ask => ask.held()) <= left {
    every i in 0..asks.size { asks[i].lock is none or result[i] == asks[i].held() }
  }

  claim if asks.sum(ask => ask.held()) > left {
    result.sum() == left and every i in 0..asks.size {
      is_share(result[i], left, asks[i].held().units, asks.sum(ask => ask.held()).units)
    }
  }

  held = asks.map(ask => ask.held())

  // The budget comes before the locks, which are all cut in the same proportion.
  if held.sum() > left { return divide(left, held.map(amount => amount.units)) }

  spare = left - held.sum()
  shared = level_up(spare, asks)
  List.filled_by(asks.size, i => held[i] + shared[i])
}

// Gives `spare` to the open campaigns so that their totals for the period end up in proportion to
// their shares, which lets one that's behind catch up. One that has already spent more than that
// gets nothing, and the rest is worked out again without it.
fn level_up(spare: Money, asks: [Ask]) -> List<Money> {
  require spare >= 0, asks.all(ask => ask.used >= 0)

  claim result.size == asks.size
  claim result.sum() == if asks.any(ask => ask.is_open()) { spare } else { 0 }
  claim every i in 0..asks.size { result[i] >= 0 and (asks[i].is_open() or result[i] == 0) }

  if not asks.any(ask => ask.is_open()) { return List.filled(asks.size, Money(0)) }

  var shares = asks.map(ask => if ask.is_open() { Int(ask.share) } else { 0 })
  loop {
    invariant shares.size == asks.size and shares.any(share => share > 0)
    invariant every i in 0..asks.size { shares[i] == 0 or shares[i] > 0 and asks[i].is_open() }

    used = List.filled_by(asks.size, i => if shares[i] > 0 { asks[i].used } else { Money(0) })
    totals = divide(spare + used.sum(), shares)
    amounts = List.filled_by(asks.size, i => totals[i] - used[i])
    prove amounts.sum() == spare
    if amounts.all(amount => amount >= 0) { return amounts }

    // The amounts add up to `spare`, so some campaign gets more than nothing, and stays in.
    prove amounts.any(amount => amount > 0)
    shares = List.filled_by(asks.size, i => if amounts[i] < 0 { 0 } else { shares[i] })
  }
}
