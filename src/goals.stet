// The total that each campaign is aiming for, which its pace is judged by.
import ./clients { Client }
import ./money { Money, Part, divide_within }
import ./status { Status }

// A goal is what a campaign has used if it has ended, or else its lock. The others share what those
// leave, as far as their ceilings allow. `statuses` has one for each of the client's campaigns.
pub fn of(client: Client, statuses: [Status], now: Moment) -> List<Money> {
  claim result.size == statuses.size
  claim every i, each in statuses {
    if each.has_ended { result[i] == each.reported + each.estimated }
  }

  fixed = statuses.map(each => fixed_goal(each, client, now))
  rest = max(client.budget - fixed.sum(goal => goal else 0), 0)
  parts = List.filled_by(statuses.size, i => {
    weight = if fixed[i] is none { client.weight_in_budget(statuses[i].campaign) } else { 0 }
    if weight == 0 { return Part {} }
    Part { weight, most: min(reach(statuses[i], client, now) else rest, rest) }
  })

  shared = divide_within(min(rest, parts.sum(part => part.most)), parts)
  List.filled_by(statuses.size, i => fixed[i] else shared[i])
}

// It's none if the goal is a share.
fn fixed_goal(status: Status, client: Client, now: Moment) -> Money? {
  if status.has_ended { return status.used() }
  total: Money = try status.lock
  min(reach(status, client, now) else total, total)
}

// The highest total that a campaign's ceiling lets it reach. It's none once the budget has ended.
fn reach(status: Status, client: Client, now: Moment) -> Money? {
  if status.bounds.ceiling is none or now >= client.end() { return none }
  status.used() + status.days.sum(day => day.most)
}
