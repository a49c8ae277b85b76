// The advice, in the order in which `advise` weighs it.
import random { Rng }
import extra/tui { Color }
import ./app { App }
import ./apprentice { max_hearts, sip_turns }
import ./game {
  at, edit_cellar, gets_to, give, in_any_cellar, in_room, put_bottle, put_fixture, put_her,
  put_under, set_hearts, study,
}
import ./openings { to_the_cheese, to_the_darkness }
import ./plan { Tile, all_points, distances }
import ./player
import ./screens { advice_row, app_after, bottle_rows_after, screen_after, styled_rows }
import ./solver
import ./styles { bad, faint, good }

// The words of the advice, which is the last line above the log, and their color.
fn advice_shown(app: App) -> (Text, Color) {
  run = styled_rows(app)[advice_row][0]
  ("{run.text.trim()}", run.style.color)
}

test "the advice follows her from an empty satchel to the stairs, and to running out" {
  var app = App.new(1)
  expect advise(app.game) == :search
  player.collect_bottles(edit app)
  expect advise(app.game) == :experiment
  brink = player.brink(app.game)
  player.walk_to(edit app, brink)

  var game = app.game
  key = game.satchel.bottles().first_where(bottle => bottle.doses == 3) else panic("no key bottle")
  spare = game.satchel.bottles().first_where(
    bottle => game.lab.law.observe(bottle.potion, [:warmth]).seen.is_empty() and bottle != key
  ) else panic("no harmless spare")
  game.act(:sip(key.potion))
  expect advise(game) == :go
  game.act(:sip(spare.potion))
  expect advise(game) == :sip(key.potion, none)

  for potion in [key.potion, key.potion, spare.potion] { game.act(:sip(potion)) }
  expect advise(game) == :strongbox
}

// The way is open.

test "along any row of barriers, the way is open just when walking on gets her there" {
  bands = [Tile.floor, Tile.chasm, Tile.crack]
  var game = in_room([each(bands), each(bands), each(bands), each(bands)])
  for effects in [[Effect.floating, :heat], [Effect.floating, :shrinking]] {
    for turns in 0..=5 {
      var walker = copy game
      put_under(edit walker, effects, turns)
      var advice = List<Bool>()
      for _ in 0..5 {
        advice.push(advise(walker) is :go)
        walker.act(:walk(:east))
      }

      expect advice.all(is_open => is_open == (walker.depth == 1))
    }
  }
}

// The chasm is four steps away through the cauldron, and five around it.
test "the way around an object takes a step more" {
  var game = in_room([:floor, :floor, :floor, :chasm])
  put_fixture(edit game, :cauldron, at(4))
  put_under(edit game, [:floating], 4)
  expect advise(game) != :go
  put_under(edit game, [:floating], 5)
  expect advise(game) == :go
}

// The barrier that's the fewest steps from her, and how many those are.
fn Game.nearest_barrier(self) -> (Point, Int)? {
  steps = player.distances_to(self, @apprentice.at)
  nearest = try steps.keys().first_where(point => @cellar.plan.tile(point).is_barrier())
  (nearest, steps[nearest])
}

// She starts anywhere, but often beside an object, and her sip has a turn too few or just enough.
test "in any cellar, the way is open just when she can really walk it" (seed: u64) {
  var rng = random.new(seed)
  var game = in_any_cellar(seed, edit rng)
  cellar = game.cellar

  spots = if rng.chance(0.5) {
    cellar.fixtures.keys().flat_map(at => at.surroundings())
  } else {
    all_points()
  }

  put_under(edit game, cellar.needs, sip_turns)
  reach = player.distances_to(game, cellar.entrance)
  put_her(edit game, rng.choice(spots.filter(spot => reach.has(spot))) else panic("no room"))
  (barrier, steps) = game.nearest_barrier() else panic("no barrier")
  put_under(edit game, cellar.needs, if steps == 0 { 1 } else { steps - each(0, 1) })
  is_open = advise(game) is :go

  edit_cellar(edit game, (edit emptied) => emptied.creatures.clear())
  is_across = distances(cellar.stairs, point => cellar.is_walkable(point)).has(game.apprentice.at)
  arrives = (is_across or gets_to(edit game, barrier))
    and gets_to(edit game, cellar.wine else game.apprentice.at)
    and gets_to(edit game, cellar.stairs)
  expect is_open == arrives
}

test "the way isn't open when the sip would wear off before the crack" {
  var app = App.new(13)
  text = screen_after(edit app, "ls1hkkkhhkkkhks1")
  expect text.contains(each("shrink+heat 29", "Sip pepper+anise when you're close."))
}

test "the way is open with a turn for each step into the darkness, and stays open beyond it" {
  var app = App.new(1)
  expect screen_after(edit app, to_the_darkness).contains("heavy+glow 29")
  text = screen_after(edit app, ".".repeat(26) + "l")
  expect text.contains("heavy+glow 2 ") and text.contains("The way is open!")

  for key in "hh...hhhh".chars {
    expect screen_after(edit app, "{key}").contains("The way is open!")
  }

  expect app.game.apprentice.effects.is_empty() and app.game.depth == 0
}

test "the way isn't open with one turn too few" {
  var app = App.new(1)
  text = screen_after(edit app, to_the_darkness + ".".repeat(27) + "l")
  expect text.contains(each("heavy+glow 1 ", "Sip pepper+lemon when you're close."))
}

// Sipping.

// She can't tell growth from frost, so each of those only might hurt.
test "the advice names the bottle that the notebook finds safest, and the older of two that tie" {
  (partners, safest, warning) = each<([Effect; 3], Effect, Warning?)>(
    ([:heat, :growth, :floating], :floating, none),
    ([:frost, :floating, :shrinking], :floating, none),
    ([:heat, :frost, :growth], :frost, :may_faint),
    ([:growth, :heat, :frost], :growth, :may_faint),
  )

  var game = in_room([:darkness], needs: [:glowing])
  for partner in [Effect.gloom, :heat, :floating, :shrinking] {
    study(edit game, :glowing, partner)
  }

  for partner in partners { _ = give(edit game, :glowing, partner) }
  named = give(edit game, :glowing, safest)

  for hearts in 1..=max_hearts {
    set_hearts(edit game, hearts)
    expect advise(game) == :sip(named, if hearts == 1 { warning } else { none })
  }
}

test "a sip will make her faint even if she can't tell whether it has heat or frost" {
  var game = in_room([:darkness], needs: [:glowing])
  for partner in [Effect.gloom, :floating, :heaviness, :shrinking, :growth] {
    study(edit game, :glowing, partner)
  }

  older = give(edit game, :glowing, :frost)
  _ = give(edit game, :glowing, :heat)
  set_hearts(edit game, 1)
  expect game.lab.notebook.forecast(older, :possible) == [:heat, :frost]
  expect advise(game) == :sip(older, :will_faint)
}

test "the advice names a harmless bottle over one with frost, however many hearts she has" {
  (last_sips, hearts) = each(("s4s4", 1), ("s3", 3))
  var app = app_after("ryryryooooooooooooooo.....jjjoog1s4s3s2m213m311{last_sips}")
  expect app.game.apprentice.hearts == hearts
  expect screen_after(edit app, "").contains(each("hourglass ×0", "grow+glow", "glow+frost"))
  expect advice_shown(app) == ("Sip pepper+garlic when you're close.", good.color)
  if hearts == 1 {
    expect screen_after(edit app, "s1g1").contains("2/5 The Pickling Vaults")
  }
}

test "on her last heart she's warned of a sip that surely hurts, and can still take it" {
  var app = app_after("ls1hkkkhhkkkhks1", expedition: 13)
  expect app.game.apprentice.hearts == 4
  expect advice_shown(app) == ("Sip pepper+anise when you're close.", good.color)

  expect screen_after(edit app, "lllkllljls1s2").contains(each("♥·····", "shrink+heat"))
  expect advice_shown(app) == ("Sipping pepper+anise will make you faint.", bad.color)
  expect screen_after(edit app, "s1").contains(each("You faint.", "hourglass ×2"))
}

test "the warning says may when the notebook doesn't know of the heat that's there" {
  var app = app_after("lhkkkhhkkkhklllp1klllj" + ".".repeat(23), expedition: 13)
  expect screen_after(edit app, "").contains(each("♥♥····", "shrink+?"))
  expect advice_shown(app) == ("Sip pepper+anise when you're close.", good.color)

  expect screen_after(edit app, ".").contains("♥·····")
  expect advice_shown(app) == ("Sipping pepper+anise may make you faint.", bad.color)
  expect app.game.lab.law.gives(Potion.of(:pepper, :anise), :heat)
}

// Mixing.

test "she's told to mix when she knows the ingredients, even if it takes two mixes" {
  var game = in_room([:darkness, :chasm], needs: [:glowing, :floating])
  for needed in [Effect.glowing, :floating] { study(edit game, needed, :growth) }
  for needed in [Effect.glowing, :floating] { _ = give(edit game, needed, :growth) }
  expect advise(game) == :cannot_mix

  _ = give(edit game, :heat, :gloom)
  expect solver.way_through(game.satchel, game.lab.law, game.cellar.needs, 1) is none
  expect advise(game) == :mix
}

// She can't tell glowing from floating, but together they'd do.
test "the makings of a sure potion count only if their bottles will mix" {
  var game = in_room([:darkness, :chasm], needs: [:glowing, :floating])
  study(edit game, :glowing, :floating)
  _ = give(edit game, :glowing, :growth)
  _ = give(edit game, :floating, :growth)
  expect advise(game) == :experiment

  _ = give(edit game, :floating, :heat)
  expect advise(game) == :mix
}

test "she's told to mix once a mix is sure, though she can't say which ingredient does what" {
  var app = app_after("ooooohooos1ooooooooooom111t3o", expedition: 302)
  expect screen_after(edit app, "")
    .contains(each("lemon   heaviness or shrinking", "anise   heaviness or shrinking"))
  rows = bottle_rows_after(app, "i")
  expect rows.size == 4 and rows.all(row => row.words().last() == "?")
  expect advice_shown(app) == ("You have the ingredients. Now mix them.", good.color)

  _ = screen_after(edit app, "m112")
  expect advice_shown(app).0 == "Sip lemon+anise when you're close."
}

// Experimenting and searching.

test "with an empty notebook she's told to try her bottles, whatever they'd really make" {
  app = app_after("ooom111m111m111", expedition: 11)
  expect app.game.trials.is_empty()
  expect advice_shown(app).0 == "Try your bottles to learn what's in them."
}

test "she's told to try her bottles with no warning, even on her last heart" {
  app = app_after(to_the_cheese + ".".repeat(16))
  expect app.game.apprentice.hearts == 1
  expect app.game.satchel.bottles().size == 2 and app.game.trials.is_empty()
  expect advice_shown(app) == ("Try your bottles to learn what's in them.", faint.color)
}

test "a last dose that's drunk too early sends her to look for more" {
  var app = App.new(48)
  expect screen_after(edit app, "hjs1khhhkhhhs1s1s1").contains("Look for more bottles.")
}

test "if all that she lacks is a bottle to mix with, she searches before she experiments" {
  var game = in_room([:darkness, :chasm], needs: [:glowing, :floating])
  for needed in [Effect.glowing, :floating] { study(edit game, needed, :growth) }
  for partner in [Effect.glowing, :floating, :heat] { _ = give(edit game, partner, :growth) }
  expect advise(game) == :experiment

  put_bottle(edit game, at(1))
  expect advise(game) == :search
}

// Both are duds, and she can't tell which of them holds the glowing.
test "when her bottles have nothing more to show, she searches before she mixes to learn" {
  var game = in_room([:darkness], needs: [:glowing])
  for (a, b) in [(Effect.glowing, Effect.gloom), (Effect.heat, Effect.frost)] {
    study(edit game, a, b)
    _ = give(edit game, a, b)
  }

  expect advise(game) == :mix_to_learn

  put_bottle(edit game, at(1))
  expect advise(game) == :search
}

// The strongbox, and dead ends.

test "she isn't sent back while she can get more from the strongbox" {
  var app = App.new(1)
  player.gather_by_strongbox(edit app)

  law = app.game.lab.law
  var game = app.game
  potions = game.satchel.potions()
  key = potions.first_where(potion => law.gives(potion, :glowing)) else panic("no key bottle")
  opener = potions.first_where(potion => law.gives(potion, :growth)) else panic("no growth")
  for potion in [key, key, key] + potions.filter(potion => potion != key) { game.act(:sip(potion)) }
  expect game.satchel.doses_of(key) == 0 and game.hourglass_left == 3
  expect advise(game) == :strongbox

  game.act(:pour(opener))
  expect advise(game) == :sip(key, none)

  // Now the strongbox is empty, so it doesn't matter that she has more growth.
  for _ in 0..2 { game.act(:pour(key)) }
  expect advise(game) == :out_of(:glowing)
}

test "she's sent to the strongbox only until she learns that nothing of hers can open it" {
  var app = app_after("op1tojhg1oookkktp1oog1og2t2hotog1ps3loltololg2", expedition: 147)
  expect app.game.lab.notebook.candidates(:pepper).has(:growth)
  expect advice_shown(app) == ("The strongbox may have what you need.", bad.color)

  _ = screen_after(edit app, "g1s2")
  expect app.game.lab.notebook.known_effect(:pepper) == :heat
  expect advice_shown(app) == ("You're out of shrinking. Press r to go back.", bad.color)
}

test "she isn't told to turn an hourglass that has no sand" {
  var app = App.new(1)
  player.press(edit app, "ryryry")
  player.gather_by_strongbox(edit app)

  var game = app.game
  while game.satchel.bottles().first() is some(bottle) { game.act(:pour(bottle.potion)) }
  expect game.ending is none and game.refusal(:turn_hourglass) == :no_sand
  expect advise(game) == :stuck
}

// What the second cellar needs shares its bottle with its opposite.
test "she isn't told to mix when no two of her bottles will" {
  var app = App.new(2)
  while app.game.depth == 0 or advise(app.game) != :mix { player.make_move(edit app) }
  player.gather_by_strongbox(edit app)

  var game = app.game
  key = game.cellars[1].bottles.values()[0].potion
  while game.satchel.bottles().first_where(bottle => bottle.potion != key) is some(other) {
    game.act(:pour(other.potion))
  }

  expect game.depth == 1 and game.satchel.potions() == [key]
  expect advise(game) == :cannot_mix
}

test "once every dose is gone, the screen says how to get out" {
  var app = App.new(1)
  (keys, way_out) = each(("", "Press r to go back."), ("ryryry", "q gives up."))
  _ = screen_after(edit app, keys)
  player.gather_by_strongbox(edit app)
  while not app.game.satchel.bottles().is_empty() { _ = screen_after(edit app, "p1") }
  expect screen_after(edit app, "").contains(way_out)
}

// Plays sensibly down to some cellar, until she has all of its bottles or all but one. Now and then
// she starts by using up the hourglass.
fn somewhere_below(edit rng: Rng) -> Game {
  var app = App.new(u64(rng.below(1_000_000)))
  if rng.chance(0.2) { player.press(edit app, "ryryry") }

  (depth, left_lying) = (rng.below(5), if rng.chance(0.2) { 1 } else { 0 })
  for _ in 0..1500 {
    is_there = app.game.depth == depth and app.game.cellar.bottles.size <= left_lying
    if is_there or app.game.ending is not none { break }
    player.make_move(edit app)
  }

  app.game
}

// Sips or mixes at random, mostly what she needs, and returns false if she has nothing left.
fn squander(edit game: Game, edit rng: Rng) -> Bool {
  potions = game.satchel.potions()
  needed = game.cellar.needs.map(effect => game.lab.law.ingredient_with(effect))
  keys = potions.filter(potion => needed.any(ingredient => potion.has(ingredient)))
  a = rng.choice(if keys.is_empty() or rng.chance(0.4) { potions } else { keys }) else return false
  if rng.chance(0.3) and rng.choice(potions.filter(b => b.can_mix_with(a))) is some(b) {
    game.act(:mix(a, b, Pairing.all[rng.below(2)]))
  } else {
    game.act(:sip(a))
  }

  true
}

test "she's told that it's no use only when the cellar can't be finished" (seed: u64) {
  var rng = random.new(seed)
  var game = somewhere_below(edit rng)
  for _ in 0..60 {
    if game.ending is not none or not squander(edit game, edit rng) { break }
    if advise(game) is :out_of(_) | :cannot_mix | :stuck { expect not solver.might_finish(game) }
  }
}
