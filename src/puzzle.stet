// Chooses what each cellar's stairs need, and bottles that can be made to give it.
//
// New ingredients turn up in each of the first three cellars, so that the notebook fills gradually,
// and the mixing gets harder all the way down.
import random { Rng }
import ./law { Effect, Law, opposite }
import ./potion { Potion, potions_of }
import ./satchel { Bottle }

const bottle_count = 5

// A bottle that's needed has enough to try it, to slip once and to use it.
const key_doses = 3
const spare_doses = 2

// The bottles that hold what's needed come first.
pub data Puzzle { needs: List<Effect>, bottles: List<Bottle> }

// Returns the puzzles from the top cellar to the bottom one.
pub fn draw_puzzles(edit rng: Rng, law: Law) -> List<Puzzle> {
  keys = rng.sample([Effect.floating, Effect.shrinking, Effect.glowing], 3)
  stings = rng.sample([Effect.heat, Effect.frost], 2)
  (a, b, c) = (keys[0], keys[1], keys[2])

  early = [opposite(b), opposite(c), stings[0]]
  others = stings + keys.map(key => opposite(key))
  partners = rng.sample(others, 3)
  [
    // It only has to be found.
    stock(edit rng, law, [(a, early[rng.below(early.size)])], early),
    // It's canceled, and has to be mixed free.
    stock(edit rng, law, [(b, opposite(b))], early + [a, stings[1]]),
    // Two have to be brought together.
    stock(edit rng, law, [(a, partners[0]), (c, partners[1])], others + [b]),
    // Both are canceled.
    stock(edit rng, law, [(b, opposite(b)), (c, opposite(c))], others + [a]),
    // Their bottles won't mix, so one has to go by way of a third.
    stock(edit rng, law, [(a, partners[2]), (b, partners[2])], others + [c]),
  ]
}

// Each of `keys` is an effect that's needed, and the one that shares its bottle. The other bottles
// are made of the `spares`.
fn stock(edit rng: Rng, law: Law, keys: [(Effect, Effect)], spares: [Effect]) -> Puzzle {
  key_potions = keys.map(((needed, partner)) => {
    Potion.of(law.ingredient_with(needed), law.ingredient_with(partner))
  })

  var spare_potions = potions_of(spares.map(effect => law.ingredient_with(effect)))
  rng.shuffle(edit spare_potions)

  // One bottle that mixes with every key bottle is enough to solve any of the puzzles.
  helper = spare_potions.find_where(spare => key_potions.all(key => key.can_mix_with(spare)))
    else panic("the spares have two ingredients that no key bottle has")
  spare_potions.swap(0, helper)
  spare_potions.truncate(bottle_count - keys.size)

  Puzzle {
    needs: keys.map(key => key.0),
    bottles: key_potions.map(potion => Bottle { potion, doses: key_doses })
      + spare_potions.map(potion => Bottle { potion, doses: spare_doses }),
  }
}
