// The one place where a potion takes effect. The rest of the game reacts to the Observation that
// comes out, so the player sees what the notebook was told.
import ./law { Effect, Law, Observation, Trait }
import ./notebook { Guess, Notebook, fits }
import ./potion { Ingredient, Potion }
import ./satchel { Satchel }

pub type Lab { pub readonly law: Law, pub readonly notebook: Notebook }
  // Every observation in the notebook came from the one law, which never changes.
  claim fits(@law, @notebook.observations)
  claim every method { @law == old @law }

pub fn Lab.new(take law: Law) -> Lab {
  claim result.law == law and result.notebook.observations.is_empty()

  Lab { law, notebook: Notebook.new() }
}

// Uses a dose on something that shows changes to the `watched` traits, and notes what happened.
pub fn Lab.try_dose(
  edit self,
  edit satchel: Satchel,
  potion: Potion,
  watched: [Trait],
) -> Observation {
  require satchel.doses_of(potion) > 0

  claim result == @law.observe(potion, watched)
  claim @notebook.observations == old @notebook.observations + [result]
  claim every other: Potion {
    satchel.doses_of(other) == (old satchel).doses_of(other) - if other == potion { 1 } else { 0 }
  }

  claim satchel.doses_used == old satchel.doses_used + 1
  claim satchel.doses_found == old satchel.doses_found

  satchel.use_dose(potion)
  observation = @law.observe(potion, watched)
  @notebook.record(observation)
  observation
}

pub proof fn the_notebook_never_misleads(lab: Lab, guess: Guess) {
  claim if guess.is_true_in(lab.law) { lab.notebook.verdict(guess) != :ruled_out }
  claim if lab.notebook.verdict(guess) == :certain { guess.is_true_in(lab.law) }
}

// The screen reads the notebook through `candidates`, `known_effect` and `forecast`.
pub proof fn what_it_says_of_an_ingredient_is_true(lab: Lab, ingredient: Ingredient) {
  spec truth = lab.law.effect_of(ingredient)

  claim lab.notebook.candidates(ingredient).has(truth)
  claim if lab.notebook.known_effect(ingredient) is some(known) { known == truth }

  // The summary beside the map names an ingredient's effect once it has one candidate left.
  claim (lab.notebook.candidates(ingredient) == [truth])
    == (lab.notebook.known_effect(ingredient) is not none)
}

pub proof fn what_it_says_of_a_potion_is_true(lab: Lab, potion: Potion, effect: Effect) {
  spec is_certain = lab.notebook.forecast(potion, :certain).has(effect)
  spec is_possible = lab.notebook.forecast(potion, :possible).has(effect)

  claim if is_certain { lab.law.gives(potion, effect) }

  // So a potion with nothing on either list, which the screen calls a dud, does nothing.
  claim if lab.law.gives(potion, effect) { is_certain or is_possible }
}
