// What ingredients do. An expedition has one Law, which the player has to work out.
import random
import ./potion { Ingredient, Potion }

// Each trait has two opposite effects, which cancel each other.
pub type Trait = weight | stature | light | warmth

pub table Effect | changes: Trait {
  floating       | :weight
  heaviness      | :weight
  shrinking      | :stature
  growth         | :stature
  glowing        | :light
  gloom          | :light
  heat           | :warmth
  frost          | :warmth
}

pub table opposite(effect: Effect) -> Effect {
  :floating  => :heaviness
  :heaviness => :floating
  :shrinking => :growth
  :growth    => :shrinking
  :glowing   => :gloom
  :gloom     => :glowing
  :heat      => :frost
  :frost     => :heat
}

claim every a: Effect {
  every b: Effect { (b == opposite(a)) == (a != b and a.changes == b.changes) }
}

const ingredient_count = 8

// Gives each ingredient, in the order of `Ingredient.all`, an effect that no other has.
pub data Law { effects: List<Effect> } where is_row_of(effects, ingredient_count)

fn is_row_of(effects: [Effect], count: Int) -> Bool {
  effects.size == count and every i in 0..effects.size {
    every j in 0..i { effects[i] != effects[j] }
  }
}

pub fn Law.draw(edit rng: random.Rng) -> Law {
  // allow(slow-guard): this compares eight effects, once in an expedition.
  Law { effects: rng.sample(Effect.all, ingredient_count) }
}

pub fn Law.effect_of(self, ingredient: Ingredient) -> Effect { @effects[Int(ingredient)] }

pub fn Law.ingredient_with(self, effect: Effect) -> Ingredient {
  Ingredient.all.first_where(ingredient => @effect_of(ingredient) == effect)
    else panic("eight different effects include every one")
}

// A potion has the effects of both its ingredients, unless they're opposites.
pub fn Law.gives(self, potion: Potion, effect: Effect) -> Bool {
  claim result == (@holds(potion, effect) and not @holds(potion, opposite(effect)))

  (first, second) = (@effect_of(potion.first), @effect_of(potion.second))
  (first == effect or second == effect) and first.changes != second.changes
}

spec fn Law.holds(self, potion: Potion, effect: Effect) -> Bool {
  any ingredient: Ingredient { potion.has(ingredient) and @effect_of(ingredient) == effect }
}

pub proof fn opposites_cancel(law: Law, potion: Potion, effect: Effect) {
  claim not (law.gives(potion, effect) and law.gives(potion, opposite(effect)))
  claim if law.effect_of(potion.first) == opposite(law.effect_of(potion.second)) {
    not law.gives(potion, effect)
  }
}

// What came of trying a potion on something that can only show changes to the `watched` traits.
pub data Observation { potion: Potion, watched: List<Trait>, seen: List<Effect> }

pub fn Law.observe(self, potion: Potion, watched: [Trait]) -> Observation {
  claim result.potion == potion and result.watched == watched
  claim every effect: Effect {
    result.seen.has(effect) == (watched.has(effect.changes) and @gives(potion, effect))
  }

  claim @explains(result)

  seen = Effect.all.filter(effect => watched.has(effect.changes) and @gives(potion, effect))
  Observation { potion, watched, seen }
}

// Returns false if the observation contradicts this law.
pub fn Law.explains(self, observation: Observation) -> Bool {
  claim result == every effect: Effect {
    if observation.watched.has(effect.changes) {
      observation.seen.has(effect) == @gives(observation.potion, effect)
    }
  }

  Effect.all.all(
    effect => not observation.watched.has(effect.changes)
      or observation.seen.has(effect) == @gives(observation.potion, effect)
  )
}

pub fn all_laws() -> List<Law> {
  claim every law: Law { result.has(law) }

  arrangements(ingredient_count).map(effects => Law { effects })
}

// Lists every way to put `count` different effects in a row.
fn arrangements(count: Size) -> List<List<Effect>> {
  claim every row: List<Effect> {
    if is_row_of(row, count) { result.has(row) }
  }

  if count == 0 { return [[]] }
  shorter = arrangements(count - 1)
  rows = shorter.flat_map(start => continuations(start))

  // Each row continues the one that lacks its last effect.
  prove every row: List<Effect> {
    if is_row_of(row, count) { rows.has(row) }
  } by {
    spec start = row[..count - 1]
    prove is_row_of(start, count - 1)
    prove not start.has(row[count - 1]) and row == start + [row[count - 1]]
    prove continuations(start).has(row)
  }

  rows
}

fn continuations(start: [Effect]) -> List<List<Effect>> {
  claim every effect: Effect { start.has(effect) or result.has(start + [effect]) }

  Effect.all.filter(effect => not start.has(effect)).map(effect => start + [effect])
}
