import ./fixtures { acme }

test "a lock is changed, read back and removed" {
  var saved = Locks.parse(none)
  saved.set(acme([]), "Search", 10)
  saved.set(acme([]), "Video", 20)
  saved.set(acme([]), "Search", 30.05)
  expect Locks.parse(saved.text()).of(acme([])) == Map.of_pairs([("Video", 20), ("Search", 30.05)])
  saved.set(acme([]), "Video", none)
  expect saved.of(acme([])).keys() == ["Search"]
}

test "a lock doesn't reach another client, or the next budget" {
  var saved = Locks {}
  client = acme([])
  saved.set(client, "Search", 10)
  var other = copy client, renewed = copy client
  other.name = "Birch"
  renewed.first_day = client.last_day
  expect saved.of(other).is_empty() and saved.of(renewed).is_empty()
}
