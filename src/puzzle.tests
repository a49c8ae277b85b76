import ./potion { Ingredient }
import ./satchel { Satchel }
import ./solver

fn Puzzle.fewest_mixes(self, law: Law) -> Int? {
  var satchel = Satchel.new()
  for bottle in @bottles { satchel.pick_up(bottle) }
  [0, 1, 2].first_where(mixes => solver.way_through(satchel, law, @needs, mixes) is not none)
}

test "each cellar's own bottles solve it, with more mixing further down" (seed: u32) {
  var rng = random.new(seed)
  law = Law.draw(edit rng)
  expect draw_puzzles(edit rng, law).map(puzzle => puzzle.fewest_mixes(law)) == [0, 1, 1, 1, 2]
}

test "ingredients turn up a few at a time" (seed: u32) {
  var rng = random.new(seed)
  law = Law.draw(edit rng)
  counts = draw_puzzles(edit rng, law).map(puzzle => {
    Ingredient.all.count(ingredient => puzzle.bottles.any(bottle => bottle.potion.has(ingredient)))
  })

  expect counts[0] == 4 and counts[1] <= 6
}
