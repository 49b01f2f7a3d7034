// The controls that managers have set for campaigns, which are locks and daily bounds. locks.json
// holds both.
import json { Json }
import time { Date }
import ./bounds { Bound, Bounds }
import ./clients { Client, Problem }
import ./money { Amount }

pub const locks_file: Str = "locks.json"

// One of the things that can be set for a campaign.
pub type Control = lock | daily(Bound)

pub fn Control.title(self) -> Str {
  if self is :daily(bound) { bound.name } else { "lock" }
}

// A lock is for the budget that begins on `first_day`, so the next budget starts without it.
pub data Lock { client: Text, campaign: Text, first_day: Date, total: Amount }

// Bounds last as long as a lock does.
pub data Bounded { client: Text, campaign: Text, first_day: Date, daily: Bounds }

// A version from before bounds refuses a file that names them, which keeps it from saving limits
// above a ceiling. So `bounds` is none, and isn't written, while there aren't any.
pub data Controls { locks: List<Lock> = [], bounds: List<Bounded>? = none }
pub Controls is Json { is_saved = true }

// `contents` is none if there's no file yet.
pub fn Controls.parse(contents: [u8]?) -> Controls {
  saved = contents else return Controls {}
  json.decode_saved<Controls>(saved) catch e { fail Problem { file: locks_file, message: "{e}" } }
}

pub fn Controls.text(self) -> Text { json.pretty(json.encode(self)) + "\n" }

// Whether an entry for that name and first day is this client's, for its current budget.
fn is_budget_of(client: Client, name: Str, first_day: Date) -> Bool {
  name == client.name and first_day == client.first_day
}

// The total for each of the client's campaigns that's locked, by its name.
pub fn Controls.locks_of(self, client: Client) -> Map<Text, Amount> {
  // It has each campaign that's locked for this budget, at a total of its own, and no other.
  claim every lock in @locks {
    if lock.client == client.name and lock.first_day == client.first_day {
      result.has(lock.campaign)
    }
  }

  claim every campaign, total in result {
    @locks.has(Lock { client: client.name, campaign, first_day: client.first_day, total })
  }

  current = @locks.filter(lock => is_budget_of(client, lock.client, lock.first_day))
  Map.of(current, lock => (lock.campaign, lock.total))
}

// Locks the campaign at `total`, or unlocks it if that's none.
pub fn Controls.set_lock(edit self, client: Client, campaign: Str, total: Amount?) {
  // The campaign is left with just the lock that was asked for, or with none.
  claim @locks.filter(lock => is_for(lock, client, campaign)) == match total {
    some(amount) => [
      Lock { client: client.name, campaign, first_day: client.first_day, total: amount },
    ]
    none => []
  }

  // So that's what a review is given.
  claim @locks_of(client).get(campaign) == total

  // No other campaign's lock is lost, changed or added.
  claim @locks.filter(lock => not is_for(lock, client, campaign))
    == (old @locks).filter(lock => not is_for(lock, client, campaign))
  claim @bounds == old @bounds

  @locks.retain(lock => lock.client != client.name or lock.campaign != campaign)
  if total is some(amount) {
    @locks.push(Lock { client: client.name, campaign, first_day: client.first_day, total: amount })
  }
}

// The bounds of each of the client's campaigns that has any, by its name.
pub fn Controls.bounds_of(self, client: Client) -> Map<Text, Bounds> {
  claim every entry in (@bounds else []) {
    if entry.client == client.name and entry.first_day == client.first_day {
      result.has(entry.campaign)
    }
  }

  claim every campaign, daily in result {
    (@bounds else []).has(Bounded {
      client: client.name,
      campaign,
      first_day: client.first_day,
      daily,
    })
  }

  current = (@bounds else []).filter(entry => is_budget_of(client, entry.client, entry.first_day))
  Map.of(current, entry => (entry.campaign, entry.daily))
}

// Sets one of the campaign's bounds, or removes it if `amount` is none.
pub fn Controls.set_bound(edit self, client: Client, campaign: Str, bound: Bound, amount: Amount?) {
  claim if fails { identical(self, old self) }
  claim if succeeds {
    if @bounds_of(client) returns found {
      (found.get(campaign) else Bounds {}).get(bound) == amount
    }
  }

  // No lock, and no other campaign's bound, is lost, changed or added.
  claim @locks == old @locks
  claim @bounds_of_others(client, campaign) == (old self).bounds_of_others(client, campaign)

  daily = (@bounds_of(client).get(campaign) else Bounds {}).changed(bound, amount)
  var entries =
    (@bounds else []).filter(entry => entry.client != client.name or entry.campaign != campaign)
  if daily != Bounds {} {
    entries.push(Bounded { client: client.name, campaign, first_day: client.first_day, daily })
  }

  @bounds = if entries.is_empty() { none } else { entries }
}

spec fn Controls.bounds_of_others(self, client: Client, campaign: Str) -> List<Bounded> {
  (@bounds else []).filter(entry => entry.client != client.name or entry.campaign != campaign)
}

spec fn is_for(lock: Lock, client: Client, campaign: Str) -> Bool {
  lock.client == client.name and lock.campaign == campaign
}
