const violet = Potion.of(:clove, :mint)
const cream = Potion.of(:honey, :anise)

test "doses of one potion share a bottle, which goes when it's empty" {
  var satchel = Satchel.new()
  for _ in 0..2 { satchel.pick_up(Bottle { potion: violet, doses: 1 }) }
  expect satchel.bottles() == [Bottle { potion: violet, doses: 2 }]

  for _ in 0..2 { satchel.use_dose(violet) }
  expect satchel.bottles().is_empty() and satchel.doses_used == 2
}

test "mixing turns two doses into two" {
  var satchel = Satchel.new()
  satchel.pick_up(Bottle { potion: violet, doses: 3 })
  satchel.pick_up(Bottle { potion: cream, doses: 1 })
  _ = satchel.mix(violet, cream, :straight)
  expect satchel.bottles() == [
    Bottle { potion: violet, doses: 2 },
    Bottle { potion: Potion.of(:clove, :honey), doses: 1 },
    Bottle { potion: Potion.of(:mint, :anise), doses: 1 },
  ]

  expect satchel.potions() == [violet, Potion.of(:clove, :honey), Potion.of(:mint, :anise)]
}
