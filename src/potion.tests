test "eight ingredients make 28 potions, each with its own smell" {
  potions = potions_of(Ingredient.all)
  expect potions.size == 28
  expect Set.of(potions.map(potion => potion.smell())).size == 28
}

test "both ingredients decide the color and the smell" {
  expect Potion.of(:mint, :honey).color() == :green
  expect Potion.of(:mint, :clove).color() == :violet
  expect Potion.of(:mint, :brine).color() == :indigo
  expect Potion.of(:mint, :honey).smell() == "honey and mint"
}

test "the order of the ingredients doesn't matter" (a: Ingredient, b: Ingredient) {
  expect blend(a.pigment, b.pigment) == blend(b.pigment, a.pigment)
  expect a == b or Potion.of(a, b) == Potion.of(b, a)
}

test "mixing can put either ingredient of one potion with either of the other's" {
  (a, b) = (Potion.of(:clove, :mint), Potion.of(:honey, :anise))
  expect mix(a, b, :straight) == (Potion.of(:clove, :honey), Potion.of(:mint, :anise))
  expect mix(a, b, :crossed) == (Potion.of(:clove, :anise), Potion.of(:mint, :honey))
}

test "potions that share an ingredient don't mix" {
  potion = Potion.of(:clove, :mint)
  expect not potion.can_mix_with(each(potion, Potion.of(:mint, :anise), Potion.of(:clove, :lemon)))
}
