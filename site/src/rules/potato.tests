fn bake_for(edit potato: Potato, lit: [PatchId], seconds: Int) {
  for _ in 0..seconds * 50 { potato.bake(lit, 20) }
}

test "a potato in the dark stays as it was" {
  var potato = Potato()
  bake_for(edit potato, [], 10)
  expect potato == Potato()
}

test "a ray warms the patch that it falls on, and not the far side" {
  var potato = Potato()
  potato.bake([70], 10)
  expect 190_000 < potato.patches[70].heat <= 200_000
  expect potato.patches[88].heat == 0
}

test "light on one spot burns it, cooks what's beneath, and leaves the far side raw" {
  var potato = Potato()
  bake_for(edit potato, [64, 64, 64, 65, 65, 65, 66, 66, 66, 67, 67, 67], 18)
  expect potato.is_scorching()
  expect [65, 37, 83].map(id => potato.patches[id].doneness()) == [:burnt, :done, :raw]

  // It goes cold, and is still cooked.
  bake_for(edit potato, [], 150)
  expect potato.hottest() < degree
  expect [65, 37, 83].map(id => potato.patches[id].doneness()) == [:burnt, :done, :raw]
}

test "heat goes on spreading and cooking in the shade" {
  var potato = Potato()
  bake_for(edit potato, List.filled(26, 70), 5)
  cooking_in_sun = potato.patches.sum(patch => patch.cooking)
  far_side = potato.patches[88].heat
  bake_for(edit potato, [], 10)
  expect potato.patches.sum(patch => patch.cooking) > cooking_in_sun
  expect potato.patches[88].heat > far_side
}

test "gentle light all round cooks it from the outside in" {
  every_other: List<PatchId> = List.filled_by(18, i => 64 + 2 * i)
  var potato = Potato()
  bake_for(edit potato, every_other, 42)
  expect potato.patches[64].doneness() == :done and 0 < potato.middle_percent() < 100
  bake_for(edit potato, every_other, 30)
  expect potato.patches.all(patch => patch.doneness() == :done) and potato.middle_percent() == 100
}

// The claims take `doneness` as given, so this pins what it takes to cook a patch, and to burn one.
fn after_holding_at(degrees_celsius: Int, ms: Int) -> Doneness {
  var patch = Patch { heat: (degrees_celsius - 20) * degree }
  for _ in 0..ms { patch = patch.cooked_for(1) }
  patch.doneness()
}

test after_holding_at {
  70, 400_000  => :raw
  80, 29_999   => :raw
  80, 30_000   => :done
  100, 10_000  => :done
  155, 9_999   => :raw
  155, 400_000 => :done
  165, 1_999   => :raw
  165, 2_000   => :burnt
  165, 20_000  => :burnt
}

test celsius {
  0                => 20
  135 * degree + 1 => 155
}

test "a potato that's lit from one side isn't done in the middle until the far side of it is" {
  one_side: List<PatchId> = List.filled_by(26, i => 64 + i % 9)
  var potato = Potato()
  while potato.patches[0].doneness() == :raw { potato.bake(one_side, 20) }
  expect potato.patches[2].doneness() == :raw and potato.middle_percent() < 100
  while potato.patches[2].doneness() == :raw { potato.bake(one_side, 20) }
  expect potato.middle_percent() == 100
}

test "a splash cools hot skin to 80°C, and leaves the cooler skin and the flesh as they were" {
  var potato = Potato()
  bake_for(edit potato, List.filled(26, 70), 10)
  before = copy potato
  expect celsius(before.patches[70].heat) > 200 and celsius(before.patches[88].heat) < 40
  potato.splash()
  expect potato.patches[70] == Patch { ..before.patches[70], heat: 60_000_000 }
  expect potato.patches[70].doneness() == :burnt and celsius(potato.hottest_skin()) == 80
  expect potato.patches[88] == before.patches[88]
  expect potato.patches[..64] == before.patches[..64] and potato.is_scorching()
}
