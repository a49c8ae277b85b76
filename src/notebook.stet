// The notebook keeps every law that could still be the true one, so it draws every conclusion that
// the observations allow, and no others. It's never told the truth.
import ./law { Effect, Law, Observation, all_laws }
import ./potion { Ingredient, Potion, potions_of }

pub type Guess =
  | ingredient_has(Ingredient, Effect)
  | potion_gives(Potion, Effect)
  // This can be certain before she knows whether it's by heat or by frost.
  | potion_hurts(Potion)

pub type Verdict = certain | possible | ruled_out

pub fn Guess.is_true_in(self, law: Law) -> Bool {
  match self {
    :ingredient_has(ingredient, effect) => law.effect_of(ingredient) == effect
    :potion_gives(potion, effect) => law.gives(potion, effect)
    :potion_hurts(potion) => law.gives(potion, :heat) or law.gives(potion, :frost)
  }
}

pub type Notebook {
  pub readonly observations: List<Observation>,
  // This is shared, since the screen copies the whole game at each key.
  theories: Frozen<List<Law>>,
  // Weighing a guess reads every theory, so that's done once for each observation.
  verdicts: Map<Guess, Verdict>,
}
  // A theory is dropped if, and only if, an observation contradicts it.
  claim every law: Law { @theories.has(law) == fits(law, @observations) }
  claim every guess: Guess { @verdicts.get(guess) == some(weigh(@theories.value, guess)) }

pub spec fn fits(law: Law, observations: [Observation]) -> Bool {
  every observation in observations { law.explains(observation) }
}

pub fn Notebook.new() -> Notebook {
  claim result.observations.is_empty()

  theories = all_laws()
  Notebook { observations: [], verdicts: weigh_all(theories), theories: Frozen.of(theories) }
}

pub fn Notebook.record(edit self, observation: Observation) {
  claim @observations == old @observations + [observation]

  theories = @theories.filter(law => law.explains(observation))
  @verdicts = weigh_all(theories)
  @theories = Frozen.of(theories)
  @observations.push(observation)
}

pub fn Notebook.theory_count(self) -> Size { @theories.size }

pub fn Notebook.verdict(self, guess: Guess) -> Verdict {
  // A guess is ruled out just when every law that would make it true has been contradicted.
  claim (result == :ruled_out) == every law: Law {
    if guess.is_true_in(law) { not fits(law, @observations) }
  }

  // It's certain just when it isn't ruled out, and every law that would make it false has been.
  claim (result == :certain)
    == (result != :ruled_out and every law: Law {
      if fits(law, @observations) { guess.is_true_in(law) }
    })

  claim never panics

  @verdicts[guess]
}

// Lists the effects that the ingredient could still have.
pub fn Notebook.candidates(self, ingredient: Ingredient) -> List<Effect> {
  claim every effect: Effect {
    result.count_of(effect)
      == if @verdict(:ingredient_has(ingredient, effect)) == :ruled_out { 0 } else { 1 }
  }

  Effect.all.filter(effect => @verdict(:ingredient_has(ingredient, effect)) != :ruled_out)
}

pub fn Notebook.known_effect(self, ingredient: Ingredient) -> Effect? {
  claim every effect: Effect {
    (result == effect) == (@verdict(:ingredient_has(ingredient, effect)) == :certain)
  }

  Effect.all.first_where(effect => @verdict(:ingredient_has(ingredient, effect)) == :certain)
}

// Lists the effects that have this verdict for a potion.
pub fn Notebook.forecast(self, potion: Potion, verdict: Verdict) -> List<Effect> {
  claim every effect: Effect {
    result.count_of(effect)
      == if @verdict(:potion_gives(potion, effect)) == verdict { 1 } else { 0 }
  }

  Effect.all.filter(effect => @verdict(:potion_gives(potion, effect)) == verdict)
}

// What one observation added. `clearer` lists the potions whose forecast it sharpened.
pub data Lesson {
  theories_before: Size,
  theories_after: Size,
  identified: List<(Ingredient, Effect)>,
  clearer: List<Potion>,
}

// It names just the ingredients that have been worked out since, each with its effect.
pub spec fn names_what_was_identified(lesson: Lesson, earlier: Notebook, later: Notebook) -> Bool {
  every ingredient: Ingredient {
    every effect: Effect {
      lesson.identified.has((ingredient, effect))
        == (later.known_effect(ingredient) == effect and earlier.known_effect(ingredient) is none)
    }
  }
}

pub fn Notebook.lesson_since(self, earlier: Notebook, potions: [Potion]) -> Lesson {
  claim names_what_was_identified(result, earlier, self)

  Lesson {
    theories_before: earlier.theory_count(),
    theories_after: @theory_count(),
    identified: Ingredient.all
      .filter(ingredient => earlier.known_effect(ingredient) is none)
      .filter_map(ingredient => (ingredient, try @known_effect(ingredient))),
    clearer: potions.filter(
      potion => @forecast(potion, :possible) != earlier.forecast(potion, :possible)
    ),
  }
}

fn weigh(theories: [Law], guess: Guess) -> Verdict {
  if not theories.any(law => guess.is_true_in(law)) { return :ruled_out }
  if theories.all(law => guess.is_true_in(law)) { :certain } else { :possible }
}

fn weigh_all(theories: [Law]) -> Map<Guess, Verdict> {
  claim every guess: Guess { result.get(guess) == some(weigh(theories, guess)) }

  var verdicts = Map<Guess, Verdict>()
  for guess in all_guesses() { verdicts[guess] = weigh(theories, guess) }
  verdicts
}

fn all_guesses() -> List<Guess> {
  claim every guess: Guess { result.has(guess) }

  of_effects = Effect.all.flat_map(effect => guesses_about(effect))
  of_harm = potions_of(Ingredient.all).map(potion => Guess.potion_hurts(potion))

  prove every potion: Potion { of_harm.has(:potion_hurts(potion)) }
  prove every guess: Guess {
    if guess.effect() is some(effect) { guesses_about(effect).has(guess) and of_effects.has(guess) }
  }

  of_effects + of_harm
}

fn guesses_about(effect: Effect) -> List<Guess> {
  claim every guess: Guess {
    if guess.effect() == effect { result.has(guess) }
  }

  of_ingredients = Ingredient.all.map(ingredient => Guess.ingredient_has(ingredient, effect))
  of_potions = potions_of(Ingredient.all).map(potion => Guess.potion_gives(potion, effect))

  prove every potion: Potion { potions_of(Ingredient.all).has(potion) }
  prove every potion: Potion { of_potions.has(:potion_gives(potion, effect)) }
  of_ingredients + of_potions
}

spec fn Guess.effect(self) -> Effect? {
  match self {
    :ingredient_has(_, effect) | :potion_gives(_, effect) => effect
    :potion_hurts(_) => none
  }
}
