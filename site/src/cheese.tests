import ./pot/making

expect kind_of(49, 90, 40) == :crumbs
expect kind_of(50, 54, 40) == :lean

expect [36, 37, 47, 48, 64, 65].map(moisture => kind_of(90, 55, moisture))
  == [:alpine, :gouda, :gouda, :brie, :brie, :fresh]

test "plain milk yields nothing" {
  expect weigh(Pot(1))
    == Cheese { kind: :crumbs, grams: 0, protein_kept: 0, fat_kept: 0, moisture: 0 }
}

test "uncut curd weighs its solids and 7.85 times its protein in whey, and cutting dries it" {
  set_time_limit(2m)
  var pot = making.just_set()
  making.run_for(edit pot, 10)
  wet = weigh(pot)
  expect (wet.grams - (pot.protein.in_curd * 885 / 100 + pot.fat.in_curd) / 10).abs() <= 1

  making.dice(edit pot)
  making.run_for(edit pot, 15)
  expect wet.moisture > 75 and weigh(pot).moisture < 60 and weigh(pot).grams < wet.grams / 2
}
