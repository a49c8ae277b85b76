// The keys that walk, and whole expeditions that are played through the keys.
import random
import ./event { Trial }
import ./law { Effect, Law }
import ./player
import ./potion { Ingredient }
import ./screens { screen_from_start }

test "the arrows and hjkl both walk" {
  expect screen_from_start("l") != screen_from_start("")
  expect screen_from_start("\x1b[C\x1b[B") == screen_from_start("lj")
}

// In expeditions 0, 39 and 58 there comes a point where only a newly mixed potion can teach her
// more.
test "a player who has only the notebook to go on brings up the wine" {
  var app = App.new(each(0, 1, 2, 3, 4, 5, 6, 7, 39, 58))
  for _ in 0..1500 {
    if app.game.ending is none { player.make_move(edit app) }
  }

  expect app.game.ending == :won
}

// A model of the effects: each pushes one trait up or down, and a potion does the sum.
table push(effect: Effect) -> (Str, Int) {
  :floating  => ("weight", -1)
  :heaviness => ("weight", 1)
  :shrinking => ("stature", -1)
  :growth    => ("stature", 1)
  :gloom     => ("light", -1)
  :glowing   => ("light", 1)
  :frost     => ("warmth", -1)
  :heat      => ("warmth", 1)
}

fn expected_effects(law: Law, trial: Trial) -> List<Effect> {
  potion = trial.observation.potion
  pushes = [potion.first, potion.second].map(ingredient => push(law.effect_of(ingredient)))
  Effect.all.filter(effect => {
    (name, way) = push(effect)
    trial.subject.watched().any(watched => watched.name == name)
      and pushes.filter(one => one.0 == name).sum(one => one.1) == way
  })
}

fn doses_with_her(game: Game) -> Int {
  game.satchel.bottles().sum(bottle => bottle.doses) + game.satchel.doses_used
}

fn doses_in_cellar(game: Game) -> Int {
  game.cellar.bottles.values().sum(bottle => bottle.doses)
    + game.cellar.fixtures.values()
      .sum(fixture => if fixture.reward is some(:bottle(bottle)) { bottle.doses } else { 0 })
}

fn expect_doses_conserved(before: Game, after: Game) {
  if after.depth != before.depth {
    expect doses_with_her(after) == doses_with_her(before)
  } else {
    expect doses_with_her(after) + doses_in_cellar(after)
      == doses_with_her(before) + doses_in_cellar(before)
  }

  if after.hourglass_left == before.hourglass_left {
    expect after.satchel.doses_used - before.satchel.doses_used
      == after.trials.size - before.trials.size
  }
}

fn expect_honest_notebook(game: Game, law: Law) {
  notebook = game.lab.notebook
  expect notebook.observations == game.trials.map(trial => trial.observation)
  expect game.trials.all(trial => trial.observation.seen == expected_effects(law, trial))
  expect Ingredient.all.all(
    ingredient => notebook.candidates(ingredient).has(law.effect_of(ingredient))
  )
}

fn expect_everyone_in_place(game: Game) {
  (cellar, her) = (game.cellar, game.apprentice)
  expect cellar.plan.tile(her.at).admits(her.effects) and not cellar.fixtures.has(her.at)
  expect cellar.creatures.all(creature => cellar.is_walkable(creature.at))
  expect Set.of([her.at] + cellar.creatures.map(creature => creature.at)).size
    == cellar.creatures.size + 1
}

// The sensible moves take her deep enough for the careless ones to meet every kind of thing.
test "the rules hold however carelessly she plays" (seed: u64) {
  var app = App.new(seed), rng = random.new(seed)
  law = app.game.lab.law
  careless_keys = "hjklhjkl.ssttppmmin?roguu11223349".char_list()
  for _ in 0..600 {
    before = app.game
    if before.ending is not none { break }
    if app.mode is :playing and rng.chance(0.85) {
      player.make_move(edit app)
    } else {
      app.press(:char(careless_keys[rng.below(careless_keys.size)]))
    }

    expect_doses_conserved(before, app.game)
    expect_honest_notebook(app.game, law)
    expect_everyone_in_place(app.game)
  }
}
