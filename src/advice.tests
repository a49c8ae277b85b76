import random { Rng }
import ./app { App }
import ./player
import ./potion { Pairing }
import ./solver

test "the advice follows her from an empty satchel to the stairs, and to running out" {
  var app = App.new(1)
  expect advise(app.game) == :explore
  player.collect_bottles(edit app)
  expect advise(app.game) == :experiment
  brink = player.brink(app.game)
  player.walk_to(edit app, brink)

  var game = app.game
  key = game.satchel.bottles().first_where(bottle => bottle.doses == 3) else panic("no key bottle")
  spare = game.satchel.bottles().first_where(
    bottle => game.lab.law.observe(bottle.potion, [:warmth]).seen.is_empty() and bottle != key
  ) else panic("no harmless spare")
  game.act(:sip(key.potion))
  expect advise(game) == :go
  game.act(:sip(spare.potion))
  expect advise(game) == :sip(key.potion, :ruled_out)

  for potion in [key.potion, key.potion, spare.potion] { game.act(:sip(potion)) }
  expect advise(game) == :strongbox
}

test "she isn't sent back while she can get more from the strongbox" {
  var app = App.new(1)
  player.gather_by_strongbox(edit app)

  law = app.game.lab.law
  var game = app.game
  potions = game.satchel.bottles().map(bottle => bottle.potion)
  key = potions.first_where(potion => law.gives(potion, :glowing)) else panic("no key bottle")
  opener = potions.first_where(potion => law.gives(potion, :growth)) else panic("no growth")
  for potion in [key, key, key] + potions.filter(potion => potion != key) { game.act(:sip(potion)) }
  expect game.satchel.doses_of(key) == 0 and game.hourglass_left == 3
  expect advise(game) == :strongbox

  game.act(:pour(opener))
  expect advise(game) == :sip(key, :ruled_out)

  // Now the strongbox is empty, so it doesn't matter that she has more growth.
  for _ in 0..2 { game.act(:pour(key)) }
  expect advise(game) == :out_of(:glowing)
}

test "she isn't told to turn an hourglass that has no sand" {
  var app = App.new(1)
  player.press(edit app, "ryryry")
  player.gather_by_strongbox(edit app)

  var game = app.game
  while game.satchel.bottles().first() is some(bottle) { game.act(:pour(bottle.potion)) }
  expect game.ending is none and game.refusal(:turn_hourglass) == :no_sand
  expect advise(game) == :stuck
}

// What the second cellar needs shares its bottle with its opposite.
test "she isn't told to mix when no two of her bottles will" {
  var app = App.new(2)
  while app.game.depth == 0 or advise(app.game) != :mix { player.make_move(edit app) }
  player.gather_by_strongbox(edit app)

  var game = app.game
  key = game.cellars[1].bottles.values()[0].potion
  while game.satchel.bottles().first_where(bottle => bottle.potion != key) is some(other) {
    game.act(:pour(other.potion))
  }

  expect game.depth == 1 and game.satchel.bottles().map(bottle => bottle.potion) == [key]
  expect advise(game) == :cannot_mix
}

// Plays sensibly down to some cellar, until she has all of its bottles or all but one. Now and then
// she starts by using up the hourglass.
fn somewhere_below(edit rng: Rng) -> Game {
  var app = App.new(u64(rng.below(1_000_000)))
  if rng.chance(0.2) { player.press(edit app, "ryryry") }

  (depth, left_lying) = (rng.below(5), if rng.chance(0.2) { 1 } else { 0 })
  for _ in 0..1500 {
    is_there = app.game.depth == depth and app.game.cellar.bottles.size <= left_lying
    if is_there or app.game.ending is not none { break }
    player.make_move(edit app)
  }

  app.game
}

// Sips or mixes at random, mostly what she needs, and returns false if she has nothing left.
fn squander(edit game: Game, edit rng: Rng) -> Bool {
  potions = game.satchel.bottles().map(bottle => bottle.potion)
  needed = game.cellar.needs.map(effect => game.lab.law.ingredient_with(effect))
  keys = potions.filter(potion => needed.any(ingredient => potion.has(ingredient)))
  a = rng.choice(if keys.is_empty() or rng.chance(0.4) { potions } else { keys }) else return false
  if rng.chance(0.3) and rng.choice(potions.filter(b => b.can_mix_with(a))) is some(b) {
    game.act(:mix(a, b, Pairing.all[rng.below(2)]))
  } else {
    game.act(:sip(a))
  }

  true
}

test "she's told that it's no use only when the cellar can't be finished" (seed: u64) {
  var rng = random.new(seed)
  var game = somewhere_below(edit rng)
  for _ in 0..60 {
    if game.ending is not none or not squander(edit game, edit rng) { break }
    if advise(game) is :out_of(_) | :cannot_mix | :stuck { expect not solver.might_finish(game) }
  }
}
