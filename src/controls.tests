import ./fixtures { acme }

test "a lock is changed, read back and removed" {
  var saved = Controls.parse(none)
  saved.set_lock(acme([]), "Search", 10)
  saved.set_lock(acme([]), "Video", 20)
  saved.set_lock(acme([]), "Search", 30.05)
  expect Controls.parse(saved.text()).locks_of(acme([]))
    == Map.of_pairs([("Video", 20), ("Search", 30.05)])
  saved.set_lock(acme([]), "Video", none)
  expect saved.locks_of(acme([])).keys() == ["Search"]
}

test "a lock doesn't reach another client, or the next budget" {
  var saved = Controls {}
  client = acme([])
  saved.set_lock(client, "Search", 10)
  var other = copy client, renewed = copy client
  other.name = "Birch"
  renewed.first_day = client.last_day
  expect saved.locks_of(other).is_empty() and saved.locks_of(renewed).is_empty()
}

test "each bound is set, read back and removed apart from the other, and from locks" {
  var saved = Controls {}
  client = acme([])
  saved.set_bound(client, "Search", :ceiling, 6)
  saved.set_lock(client, "Search", 10)
  saved.set_bound(client, "Search", :floor, 6)
  saved.set_bound(client, "Video", :ceiling, 0)
  expect Controls.parse(saved.text()).bounds_of(client)
    == Map.of_pairs([("Search", Bounds { ceiling: 6, floor: 6 }), ("Video", Bounds { ceiling: 0 })])

  for campaign in ["Search", "Video"] { saved.set_bound(client, campaign, :ceiling, none) }
  expect saved.bounds_of(client) == Map.of_pairs([("Search", Bounds { floor: 6 })])
  expect saved.locks_of(client).get("Search") == 10
}

test "a floor can't be put above a ceiling from either side, or by editing the file" {
  var saved = Controls {}
  saved.set_bound(acme([]), "Search", :ceiling, 6)
  saved.set_bound(acme([]), "Search", :floor, 5)
  expect saved.set_bound(acme([]), "Search", :floor, 6.01) fails bounds.Crossed { .. }
  expect saved.set_bound(acme([]), "Search", :ceiling, 4.99) fails bounds.Crossed { .. }
  expect Controls.parse(saved.text().replace("5.00", "7.00")) fails Problem { .. }
}

test "bounds don't reach another client, or the next budget" {
  var saved = Controls {}, other = acme([])
  saved.set_bound(acme([]), "Search", :ceiling, 6)
  if each(false, true) { other.name = "Birch" } else { other.first_day = other.last_day }
  expect saved.bounds_of(other).is_empty()
  saved.set_bound(other, "Search", :floor, 7)
  expect saved.bounds_of(other).get("Search") == Bounds { floor: 7 }
}

test "a file from before bounds keeps its locks, and is the same again once they're removed" {
  earlier = `{"locks":[{"client":"Acme","campaign":"S","first_day":"2027-01-04","total":10.00}]}`
  var saved = Controls.parse(earlier)
  saved.set_bound(acme([]), "S", :floor, 1)
  expect Controls.parse(saved.text()).locks_of(acme([])).get("S") == 10
  saved.set_bound(acme([]), "S", :floor, none)
  expect json.encode(saved) == earlier
}
