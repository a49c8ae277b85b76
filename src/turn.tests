// The rules of play. Those about creatures are tested in creature.tests.
import ./app { App }
import ./apprentice { sip_turns }
import ./openings { first_bottle, into_the_darkness }
import ./player
import ./screens { app_after, expect_refusal, lines_after, log_after, places_listed, screen_after }
import ./solver

// Walking, and the stairs.

test "she picks up a bottle that she steps on" {
  var game = in_room()
  put_bottle(edit game, at(3))
  game.act(:walk(:east))
  expect game.satchel.bottles() == [prize] and game.cellar.bottles.is_empty()
}

test "a refusal takes no time" {
  var game = in_room([:chasm])
  game.act(:walk(:east))
  expect game.news == [:refused(:blocked(:chasm))]
  game.act(:sip(Potion.of(:mint, :clove)))
  expect game.news == [:refused(:no_dose)] and game.turn == 0 and game.apprentice.at == at(2)
}

test "the stairs give back two hearts" {
  var game = in_room([])
  set_hearts(edit game, 1)
  game.act(:walk(:east))
  expect game.apprentice.hearts == 3
}

test "the last stairs lead home, but not without the wine" {
  var game = in_room([])
  game.depth = game.cellars.size - 1
  game.cellar.wine = at(1)
  expect game.refusal(:walk(:east)) == :forgot_wine
  game.act(:walk(:west))
  repeat(edit game, 2, :walk(:east))
  expect game.ending == :won
}

// Sips and barriers.

test "a sip wears off" {
  var game = in_room()
  sip_new(edit game, :floating, :gloom)
  repeat(edit game, sip_turns - 2, :wait)
  expect game.apprentice.effects == [:floating, :gloom]
  game.act(:wait)
  expect game.apprentice.effects.is_empty() and game.news == [:wore_off]
}

test "a sip doesn't wear off over a chasm" {
  var game = in_room([:chasm, :floor])
  sip_new(edit game, :floating, :gloom)
  game.act(:walk(:east))
  repeat(edit game, 2 * sip_turns, :wait)
  expect game.apprentice.is_under(:floating)
  game.act(:walk(:east))
  expect game.apprentice.effects.is_empty()
}

test "two barriers need both effects from one bottle" {
  var game = in_room([:chasm, :crack])
  sip_new(edit game, :shrinking, :gloom)
  sip_new(edit game, :floating, :gloom)
  repeat(edit game, 2, :walk(:east))
  expect game.news == [:refused(:blocked(:crack))]
  sip_new(edit game, :shrinking, :gloom)
  expect game.news == [:refused(:inside_barrier)]

  game.act(:walk(:west))
  sip_new(edit game, :floating, :shrinking)
  repeat(edit game, 3, :walk(:east))
  expect game.depth == 1 and game.apprentice.at == game.cellars[1].entrance
}

test "inside a barrier, s says why it opens no menu, and her sip loses no time" {
  var app = app_after(into_the_darkness, expedition: 196)
  expect screen_after(edit app, "").contains("heavy+glow 8 ")
  expect_refusal(
    edit app,
    "s",
    "This is no place to change what you are. Get to ordinary floor first.",
  )
  expect screen_after(edit app, "").contains("heavy+glow 8 ")
}

test "heat and frost each cost a heart, unless they cancel" {
  var game = in_room()
  sip_new(edit game, :heat, :frost)
  expect game.apprentice.hearts == max_hearts
  sip_new(edit game, each(:heat, :frost), :growth)
  expect game.apprentice.hearts == max_hearts - 1
}

// Mixing.

test "mixing frees an ingredient that was canceled" {
  var game = in_room([:chasm])
  (dud, other) = (give(edit game, :floating, :heaviness), give(edit game, :growth, :gloom))
  game.act(:mix(dud, other, each(Pairing.all)))
  [:mixed(first, second)] = game.news else panic("nothing was mixed")
  expect game.lab.notebook.observations.is_empty()

  game.act(:sip(if first.has(game.lab.law.ingredient_with(:floating)) { first } else { second }))
  repeat(edit game, 2, :walk(:east))
  expect game.depth == 1
}

test "a mix needs two potions that she has, with nothing in common" {
  var game = in_room()
  (a, b) = (give(edit game, :floating, :heat), give(edit game, :glowing, :heat))
  expect game.refusal(:mix(a, each(a, b), :straight)) == :too_alike

  missing = Potion.of(game.lab.law.ingredient_with(:growth), game.lab.law.ingredient_with(:gloom))
  expect game.refusal(each(:mix(a, missing, :straight), :mix(missing, a, :straight))) == :no_dose
}

// Pouring.

test "a pour needs an object, and shows only that object's traits" {
  var game = beside(:lantern)
  pour_new(edit game, :floating, :frost)
  expect game.trials[0].observation.seen == [:frost] and game.apprentice.hearts == max_hearts

  game.act(:walk(:west))
  pour_new(edit game, :floating, :frost)
  expect game.news == [:refused(:nothing_to_pour_on)] and game.satchel.doses_used == 1
}

test "a pour reaches diagonally, though a journey there still has a step to go" {
  var app = app_after("{first_bottle}kkhj")
  expect places_listed(app) == ["cauldron 1 step"]
  expect screen_after(edit app, "p1").contains("You pour the")
}

test "heat warms the stew, once" {
  var game = beside(:cauldron)
  set_hearts(edit game, 1)
  pour_new(edit game, :heat, :frost)
  expect game.apprentice.hearts == 1
  for _ in 0..2 { pour_new(edit game, :heat, :gloom) }
  expect game.apprentice.hearts == 4
}

test "a lit lantern shows what she can't see from here" {
  var game = beside(:lantern)
  pour_new(edit game, each(:heat, :glowing), :growth)
  expect game.cellar.explored.has(at(12))
}

test "a change of size opens the strongbox, once" {
  var game = beside(:strongbox)
  for _ in 0..2 { pour_new(edit game, :growth, :gloom) }
  expect game.satchel.doses_found == 3 + 3 + prize.doses
}

test "the log tells what was in the strongbox, which is then only good for tests" {
  app = app_after("og1p1", expedition: 10)
  expect log_after(app, "").contains(
    each(
      "pepper+anise on the strongbox.",
      "The lock drops off.",
      "You find 2 doses of something",
      "that smells of brine and anise.",
    )
  )
  expect lines_after(app, "").any(line => line.contains("3 left, 1 used"))
  expect log_after(app, "h").ends_with(
    "It has nothing more to give, but it's still good for tests. Press p to pour something on it."
  )
}

// The hourglass, and fainting.

test "the hourglass puts back the doses and the cellar, but the notebook remembers" {
  var game = in_room([])
  potion = give(edit game, :heat, :growth)
  game.act(:walk(:east))
  arrival = game

  repeat(edit game, 2, :sip(potion))
  game.cellar.bottles.clear()
  game.act(:turn_hourglass)
  expect game.satchel == arrival.satchel and game.cellar.bottles == arrival.cellar.bottles
  expect game.apprentice == arrival.apprentice and game.depth == 1
  expect game.lab.notebook.forecast(potion, :certain) == [:growth, :heat]
}

test "the hourglass turns three times" {
  var game = in_room()
  repeat(edit game, 3, :turn_hourglass)
  expect game.news == [:went_back] and game.refusal(:turn_hourglass) == :no_sand
}

test "the hourglass asks first, and says when it's empty" {
  var app = App.new(1)
  expect screen_after(edit app, "{first_bottle}r").contains("start this cellar again")
  expect screen_after(edit app, "n").contains(each("hourglass ×3", "2 left"))
  expect screen_after(edit app, "ry")
    .contains(each("hourglass ×2", "0 left", "Your notebook remembers"))
  expect screen_after(edit app, "ryryr").contains("no sand left")
}

test "fainting turns the hourglass, and ends the expedition if it can't" {
  var game = in_room()
  for left in [2, 1, 0] {
    set_hearts(edit game, 1)
    sip_new(edit game, :heat, :growth)
    expect game.hourglass_left == left and game.apprentice.hearts == max_hearts
  }

  set_hearts(edit game, 1)
  sip_new(edit game, :heat, :growth)
  expect game.ending == :lost and game.refusal(:wait) == :expedition_over
}

// Whole cellars.

// She knows the law, and the creatures sleep where they were put, so that luck plays no part.
fn Game.finish_cellar(edit self) {
  cellar = @cellar
  for edit creature in @cellar.creatures { creature.stunned_turns = 10_000 }
  for at in cellar.bottles.keys() { expect gets_to(edit self, at) }

  expect gets_to(edit self, player.brink(self))
  actions = solver.way_through(@satchel, @lab.law, cellar.needs, 2) else panic("it can't be solved")
  for action in actions { act_unrefused(edit self, action) }

  if cellar.wine is some(wine) { expect gets_to(edit self, wine) }
  expect gets_to(edit self, cellar.stairs)
}

test "each cellar can be played to its end with nothing but its own bottles" (seed: u64) {
  var game = Game.new(seed)
  for depth in 0..5 {
    expect game.depth == depth and game.ending is none

    // This is the worst that she can arrive with: no doses, and one heart plus the stairs' two.
    game.satchel = Satchel.new()
    set_hearts(edit game, 3)
    game.finish_cellar()
  }

  expect game.ending == :won and game.hourglass_left == hourglass_turns
}
