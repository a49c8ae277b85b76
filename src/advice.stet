// Suggests what to do next, going by the notebook and never by the true law.
import ./fixture { is_worked_by }
import ./game { Game }
import ./law { Effect }
import ./plan { distances }
import ./potion { Potion, potions_of }

pub type Advice =
  | explore
  | experiment
  | mix_to_learn
  | mix
  | sip(Potion)
  | go
  | strongbox
  | out_of(Effect)

pub fn advise(game: Game) -> Advice {
  // A bottle that she's told to sip is one that she has, and it really does all that's needed.
  claim if result is :sip(potion) {
    game.satchel.doses_of(potion) > 0
      and every effect in game.cellar.needs { game.lab.law.gives(potion, effect) }
  }

  // She's never told to do what the game would refuse, or to look for what isn't there.
  claim if game.ending is none {
    match result {
      :explore => not game.cellar.bottles.is_empty()
      :experiment => any potion: Potion { game.satchel.doses_of(potion) > 0 }
      :mix | :mix_to_learn => any a: Potion {
        any b: Potion { game.refusal(:mix(a, b, :straight)) is none }
      }
      :strongbox => game.cellar.fixtures.any((_, fixture) => fixture.reward is some(:bottle(_)))
      :out_of(_) => game.refusal(:turn_hourglass) is none
      :sip(_) | :go => true
    }
  }

  (cellar, her, notebook) = (game.cellar, game.apprentice, game.lab.notebook)
  if distances(her.at, point => cellar.plan.tile(point).admits(her.effects)).has(cellar.stairs) {
    return :go
  }

  potions = game.satchel.bottles().map(bottle => bottle.potion)
  ready = potions.first_where(potion => {
    cellar.needs.all(effect => notebook.forecast(potion, :certain).has(effect))
  })

  if ready is some(potion) { return :sip(potion) }

  carried = potions.flat_map(potion => [potion.first, potion.second])
  lacking = cellar.needs.first_where(effect => {
    not carried.any(ingredient => notebook.candidates(ingredient).has(effect))
  })

  if lacking is some(effect) {
    if not cellar.bottles.is_empty() { return :explore }
    return if may_open_strongbox(game, potions) { :strongbox } else { :out_of(effect) }
  }

  has_all = cellar.needs.all(
    effect => carried.any(ingredient => notebook.known_effect(ingredient) == effect)
  )
  if has_all { return :mix }

  // She may know what each bottle does, and still not which of its ingredients does what.
  has_mystery = potions.any(potion => not notebook.forecast(potion, :possible).is_empty())
  if has_mystery {
    :experiment
  } else if cellar.bottles.is_empty() {
    :mix_to_learn
  } else {
    :explore
  }
}

// Returns true if a strongbox is still full, and the notebook doesn't rule out opening it with one
// of these potions, or with a mix of two. One mix is enough to free an effect that's canceled.
fn may_open_strongbox(game: Game, potions: [Potion]) -> Bool {
  is_full = game.cellar.fixtures.any((_, fixture) => fixture.reward is some(:bottle(_)))
  mixed = potions.flat_map(a => {
    potions
      .filter(b => a.can_mix_with(b))
      .flat_map(b => potions_of([a.first, a.second, b.first, b.second]))
  })

  is_full and (potions + mixed).any(potion => {
    Effect.all.any(effect => {
      is_worked_by(:strongbox, effect)
        and game.lab.notebook.verdict(:potion_gives(potion, effect)) != :ruled_out
    })
  })
}
