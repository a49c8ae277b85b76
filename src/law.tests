import ./potion { potions_of }

// Clove floats, pepper is heavy, honey shrinks, and so on down both lists.
const in_order = Law { effects: Effect.all }

fn sip(a: Ingredient, b: Ingredient) -> List<Effect> {
  in_order.observe(Potion.of(a, b), Trait.all).seen
}

test "a potion has the effects of both ingredients" {
  expect sip(:clove, :honey) == [:floating, :shrinking]
  expect sip(:anise, :mint) == [:glowing, :frost]
}

test "opposites cancel, so four of the potions do nothing" (seed: u32) {
  expect sip(:clove, :pepper).is_empty()

  var rng = random.new(seed)
  law = Law.draw(edit rng)
  counts = potions_of(Ingredient.all).map(potion => law.observe(potion, Trait.all).seen.size)
  expect counts.count(count => count == 0) == 4 and counts.count(count => count == 2) == 24
}

test "only the watched traits show" {
  potion = Potion.of(:clove, :honey)
  expect in_order.observe(potion, [:stature, :light]).seen == [:shrinking]
  expect in_order.observe(potion, [:light, :warmth]).seen.is_empty()
}

test "every effect has an ingredient" (seed: u32, effect: Effect) {
  var rng = random.new(seed)
  law = Law.draw(edit rng)
  expect law.effect_of(law.ingredient_with(effect)) == effect
}

test "there are 8! laws, and each is listed once" {
  laws = all_laws()
  expect laws.size == 40_320 and Set.of(laws).size == 40_320
}
