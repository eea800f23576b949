test "the patches have equal areas, and fill the slice" {
  expect places.size == patch_count
  for place in places {
    inner = F64(place.ring) / 5.0
    outer = F64(place.ring + 1) / 5.0
    share = (outer * outer - inner * inner) * (place.to - place.from) / tau
    expect share.is_near(0.01, 1e-12)
  }
}

test "a patch is found at its own place, however often the potato has turned" {
  turns = each(-2.0, 0.0, 7.0)
  for id, place in places {
    expect patch_at(place.ring, place.angle() + turns * tau) == id
  }
}

expect places.count(place => place.ring == 0) == middle_size
expect places[..middle_size].all(place => place.ring == 0)

test "a ring is joined all the way round, and to the ring beneath" {
  expect neighbors.has((3, 0)) and neighbors.has((99, 64))
  expect neighbors.has((4, 0)) and neighbors.has((99, 63))
  expect neighbors.size == 196
}
