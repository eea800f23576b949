fn lunch(done: Int, ms: Int) -> Lunch {
  Lunch { tally: json.decode<Tally>("\{\"raw\":{100 - done},\"done\":{done},\"burnt\":0}"), ms }
}

test "a record falls to a better potato, or to an equal one that came sooner" {
  var records = Records {}
  records.enter(:mill, lunch(80, 50_000))
  records.enter(:mill, lunch(79, 20_000))
  records.enter(:mill, lunch(80, 51_000))
  expect records.best_in(:mill) == lunch(80, 50_000)
  records.enter(:mill, lunch(80, 49_000))
  expect records.best_in(:mill) == lunch(80, 49_000)
  records.enter(:mill, lunch(81, 90_000))
  expect records.best_in(:mill) == lunch(81, 90_000) and records.best_in(:garden) is none
}

test "saved counts that don't make a whole potato are refused" {
  expect json.try_decode<Tally>(`{"raw":5,"done":100,"burnt":0}`) is none
}

// Bests are saved under these names, so renaming a field would lose its best.
expect Field.all.map(field => field.name).join(" ") == "garden orchard meadow mill sunset"
