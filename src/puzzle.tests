import ./potion { Ingredient, Pairing }
import ./satchel { Satchel }

fn can_make(satchel: Satchel, law: Law, needs: [Effect], mixes: Int) -> Bool {
  potions = satchel.bottles().map(bottle => bottle.potion)
  if potions.any(potion => needs.all(effect => law.gives(potion, effect))) { return true }
  if mixes == 0 { return false }

  potions.any(
    a => potions.any(
      b => a.can_mix_with(b) and Pairing.all.any(pairing => {
        var mixed = copy satchel
        _ = mixed.mix(a, b, pairing)
        can_make(mixed, law, needs, mixes - 1)
      })
    )
  )
}

fn Puzzle.fewest_mixes(self, law: Law) -> Int? {
  var satchel = Satchel.new()
  for bottle in @bottles { satchel.pick_up(bottle) }
  [0, 1, 2].first_where(mixes => can_make(satchel, law, @needs, mixes))
}

test "each cellar's own bottles solve it, with more mixing further down" (seed: u32) {
  var rng = random.new(seed)
  law = Law.draw(edit rng)
  expect draw_puzzles(edit rng, law).map(puzzle => puzzle.fewest_mixes(law)) == [0, 1, 1, 1, 2]
}

test "ingredients turn up a few at a time" (seed: u32) {
  var rng = random.new(seed)
  law = Law.draw(edit rng)
  counts = draw_puzzles(edit rng, law).map(puzzle => {
    Ingredient.all.count(ingredient => puzzle.bottles.any(bottle => bottle.potion.has(ingredient)))
  })

  expect counts[0] == 4 and counts[1] <= 6
}
