import ./pot/heat { Degrees }
import ./pot/making

expect kind_of(49, 90, 40) == :crumbs
expect kind_of(50, 54, 40) == :lean

expect [36, 37, 47, 48, 64, 65].map(moisture => kind_of(90, 55, moisture))
  == [:alpine, :gouda, :gouda, :brie, :brie, :fresh]

fn remark_on(kind: Kind, hottest: Degrees) -> Text {
  Cheese { kind, grams: 900, protein_kept: 99, fat_kept: 50, moisture: 40, hottest }.remark()
}

test remark_on {
  :lean, 40   => "The web was too young to keep its fat. Let it grow firm first."
  :lean, 41   => "Heat loosened its fat. Let it grow firm, and cook it gently."
  :alpine, 60 => "Small, tight pieces make a hard cheese that will keep all winter."
}

test "plain milk yields nothing" {
  expect weigh(Pot(1))
    == Cheese { kind: :crumbs, grams: 0, protein_kept: 0, fat_kept: 0, moisture: 0, hottest: 32 }
}

test "uncut curd weighs its solids and 7.85 times its protein in whey, and cutting dries it" {
  set_time_limit(2m)
  var pot = making.just_set()
  making.run_for(edit pot, 10)
  wet = weigh(pot)
  expect (wet.grams - (pot.protein.in_curd * 885 / 100 + pot.fat.in_curd) / 10).abs() <= 1

  making.dice(edit pot)
  making.run_for(edit pot, 15)
  expect wet.moisture > 75 and weigh(pot).moisture < 60 and weigh(pot).grams < wet.grams / 2
}

fn cooked(take pot: Pot, dial: Degrees, seconds: Int) -> Cheese {
  pot.turn_dial(dial)
  making.run_for(edit pot, seconds)
  pot.lift()
  making.run_for(edit pot, 12)
  weigh(pot)
}

test "cooking dries cut curd, and above 40 it costs fat" {
  set_time_limit(10m)
  var pot = making.firm(each(1, 2, 3))
  making.cut_three_times(edit pot)
  (at_32, at_40) = (cooked(pot, 32, 40), cooked(pot, 40, 40))
  (at_48, at_60) = (cooked(pot, 48, 40), cooked(pot, 60, 120))
  expect at_32.kind == :gouda and 40 <= at_32.moisture <= 42
  expect at_40.moisture <= at_32.moisture - 2 and at_40.fat_kept >= 88
  expect at_48.kind == :alpine and 70 <= at_48.fat_kept < at_40.fat_kept
  expect at_48.moisture < at_40.moisture
  expect at_60.kind == :lean and at_60.remark().starts_with("Heat loosened")
  expect [at_32, at_40, at_48, at_60].map(made => made.hottest) == [32, 40, 48, 60]
}

test "heat loosens an uncut pot's grip but doesn't dry it, and the grip grows again as it cools" {
  set_time_limit(5m)
  var pot = making.firm(each(1, 2))
  (moisture, grip) = (weigh(pot).moisture, pot.grip())
  pot.turn_dial(48)
  making.run_for(edit pot, 40)
  loosened = pot.grip()
  expect pot.web.is_set() and (weigh(pot).moisture - moisture).abs() <= 1
  expect loosened < grip - 0.05 and pot.specks.all(speck => speck.tightness == 0)

  making.bring_to(edit pot, 32)
  expect pot.grip() > loosened + 0.05
}
