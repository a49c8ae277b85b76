// Journeys, by `travel` and by the keys `o` and `g`. The ways that they take are tested in
// chart.tests, and journey_model.tests compares both with a slow model.
import ./app { App }
import ./apprentice { sip_turns }
import ./creature { stun_turns }
import ./game {
  at, edit_cellar, in_room, map_what_she_sees, mapped_room, prize, put_bottle, put_creature,
  put_fixture, put_her, put_under,
}
import ./law { Effect }
import ./narration
import ./openings { into_the_darkness, to_the_darkness }
import ./plan { Tile, points_in }
import ./player
import ./screens {
  above_log, app_after, expect_refusal, places_listed, screen_after, screen_from_start,
}

fn east(steps: Int) -> List<Direction> { List.filled(steps, Direction.east) }

// Presses the keys, and expects all to be as if she had typed the steps.
fn expect_walk(edit app: App, keys: Str, steps: Str) {
  var typist = copy app
  expect screen_after(edit app, keys) == screen_after(edit typist, steps)
  expect app.log == typist.log
  player.expect_same_game(app.game, typist.game)
}

// Going to a place.

test "a journey to the stairs takes her down them, and no further" {
  var game = mapped_room()
  expect travel(edit game, :go_to(:stairs)) == east(9)
  expect game.turn == 9 and game.news == [:arrived(1)]
}

test "g lists the places on her map, and refuses the one that she's at" {
  var app = App.new(1)
  expect screen_from_start("g").contains("Go where?") and places_listed(app) == ["cauldron here"]
  expect_refusal(edit app, "g1", "You're already at the cauldron.")
  expect_walk(edit app, "o", "jjlll")
  expect screen_after(edit app, "").contains("smells of lemon and anise")
  expect places_listed(app) == ["cauldron 3 steps"]
  expect_walk(edit app, "g1", "kkh")

  page = screen_after(edit app, "qy")
  expect page.contains("Expedition 1 took 8 turns and 0 trials.")
  expect screen_after(edit app, each("o", "g")) == page
}

test "with no place on her map, g says so" {
  var app = App.new(2)
  expect_refusal(edit app, "g", "There's no place on your map to go to yet.")
}

test "the line for the stairs counts the bottles on her map that she'd leave" {
  var app = app_after(to_the_darkness + "ry")
  expect places_listed(app) == [
    "stairs no way yet leaves 4 bottles",
    "barrier 43 steps",
    "cauldron here",
    "lantern 11 steps",
    "strongbox 25 steps",
  ]

  expect_walk(edit app, "o", "jjlll")
  expect places_listed(app)[0] == "stairs no way yet leaves 3 bottles"
  for at in app.game.cellar.bottles.keys()[1..] { player.walk_to(edit app, at) }
  expect places_listed(app)[0] == "stairs no way yet leaves 1 bottle"
}

test "with just enough turns, a journey to the stairs heads straight into the darkness" {
  var app = app_after(to_the_darkness + ".".repeat(26) + "l")
  expect screen_after(edit app, "").contains("heavy+glow 2 ")
    and places_listed(app)[0] == "stairs 9 steps"
  expect_walk(edit app, "g1", "hhjhhhh")
  expect app.game.news == [:wore_off]
  expect_walk(edit app, "g1", "hh")
  expect screen_after(edit app, "").contains("2/5 The Pickling Vaults")
  expect app.game.apprentice.at == app.game.cellar.entrance
}

test "with one turn too few, a journey to the stairs is refused" {
  var app = app_after(to_the_darkness + ".".repeat(27) + "l")
  expect places_listed(app)[..2] == ["stairs no way yet", "barrier 1 step"]
  expect_refusal(edit app, "g1", "There's no way to the stairs yet.")
  expect screen_after(edit app, "").contains("heavy+glow 1 ")
}

test "beyond the last barriers, she has to fetch the wine before the stairs have a way" {
  var app = App.new(1)
  while app.game.depth < 4 { player.make_move(edit app) }
  cellar = app.game.cellar
  far_side = plan.distances(cellar.stairs, point => cellar.is_walkable(point))
  while not far_side.has(app.game.apprentice.at) { player.make_move(edit app) }
  while not app.game.apprentice.effects.is_empty() { app.press(:char('.')) }
  wine = app.game.cellar.wine else panic("she has the wine already")
  expect places_listed(app)[0] == "stairs no way yet" and places_listed(app)[1].starts_with("wine ")
  expect_refusal(edit app, "g1", "There's no way to the stairs yet.")

  expect screen_after(edit app, each("o", "g2")).contains("It says WINE.")
  expect app.game.apprentice.at == wine and places_listed(app)[1].starts_with("barrier ")
  steps = wine.steps_to(app.game.cellar.stairs)
  expect places_listed(app)[0] == "stairs {steps.with_noun("step", "steps")}"
  expect screen_after(edit app, "g1").contains("You bring up the wine")
  expect app.game.apprentice.at == app.game.cellar.stairs
}

// Exploring.

test "exploring goes on from one edge of her map to the next, and ends without a word" {
  var game = in_room([:floor, :floor, :floor, :floor, :floor, :floor, :floor, :floor, :floor])
  put_under(edit game, [:gloom], 99)
  map_what_she_sees(edit game)
  expect travel(edit game, :explore).size > 9 and game.news.is_empty() and game.depth == 0
  expect points_in(1, 1, 12, 5).all(point => game.cellar.explored.has(point))
  expect travel(edit game, :explore) fails :nothing_to_explore
}

test "o doesn't explore beyond the darkness, though she's glowing" {
  var app = app_after(to_the_darkness)
  expect_refusal(edit app, "o", "There's nothing more to explore on this side.")
}

test "exploring is refused in any barrier, before its other refusals, and going to a place isn't" {
  barrier = each(Tile.chasm, Tile.crack, Tile.darkness)
  var game = mapped_room()
  edit_cellar(edit game, (edit cellar) => cellar.plan.set(at(2), barrier))
  put_under(edit game, [barrier.needs else panic("it's a barrier")], sip_turns)
  (has_bottle, has_mop) = (each(false, true), each(false, true))
  if has_bottle { put_bottle(edit game, at(1)) }
  if has_mop { put_creature(edit game, :mop, at(3)) }

  expect travel(edit game, :explore) fails :inside_barrier
  expect game.turn == 0
  if not has_mop { expect travel(edit game, :go_to(:stairs)) == east(9) }
}

test "o is refused inside the darkness, and g still takes her down" {
  var app = app_after(into_the_darkness, expedition: 196)
  before = above_log(app)
  expect_refusal(edit app, "o", "Step out of the barrier first, or press g.")
  expect above_log(app) == before
  expect screen_after(edit app, "").contains(each("heavy+glow 8 ", "The way is open!"))
  expect screen_after(edit app, "g1").contains("2/5 The Pickling Vaults")
}

// What stops a journey.

test "a journey stops at a find, and when her sip wears off" {
  var game = mapped_room()
  put_bottle(edit game, at(4))
  put_under(edit game, [:floating], 5)
  expect travel(edit game, :go_to(:stairs)) == east(2) and game.news == [:found(prize)]
  expect travel(edit game, :go_to(:stairs)) == east(3) and game.news == [:wore_off]
}

test "a journey to the strongbox stops as the potion wears off, and can be taken up again" {
  var app = app_after(to_the_darkness)
  expect places_listed(app) == [
    "stairs 8 steps", "barrier here", "cauldron 43 steps", "lantern 54 steps", "strongbox 48 steps",
  ]

  expect_walk(edit app, "g5", "lllljjlllllllllllkllklllkkkll")
  expect screen_after(edit app, "").contains("The potion wears off.")
  expect places_listed(app)[0] == "stairs no way yet"
    and places_listed(app)[4] == "strongbox 19 steps"

  turn = app.game.turn
  _ = screen_after(edit app, "g5")
  expect app.game.cellar.fixtures[app.game.apprentice.at.toward(:west)].kind == :strongbox
  expect app.game.turn == turn + 19
}

test "a journey stops beside a stopped creature that's in the way, even if she's tiny" {
  var game = mapped_room(is_passage: true)
  put_creature(edit game, :mop, at(6), stunned_turns: 10)
  if each(false, true) { put_under(edit game, [:shrinking], sip_turns) }
  expect travel(edit game, :go_to(:stairs)) == east(3)

  expect travel(edit game, :go_to(:stairs)) fails :blocked_by(:mop)
  expect narration.explain_halt(:blocked_by(:mop)) == "The rabid mop is in the way."
  expect game.turn == 3 and game.apprentice.at == at(5)
  expect game.cellar.creatures == [Creature { ..Creature.new(:mop, at(6)), stunned_turns: 7 }]
}

test "a journey passes a stopped creature beside its way, but stops when that wakes" {
  var game = mapped_room()
  (turns, steps) = each((stun_turns, 9), (4, 4))
  put_creature(edit game, :mop, at(2).toward(:north), turns)
  expect travel(edit game, :go_to(:stairs)) == east(steps)
}

test "an awake creature at a corner allows one step, and one that's beside her allows none" {
  var game = mapped_room(), cornered = mapped_room()
  put_creature(edit game, :mop, at(1).toward(:north))
  expect travel(edit game, :go_to(:stairs)) == east(1)

  put_creature(edit cornered, :mop, at(2).toward(each(Direction.all)))
  expect travel(edit cornered, :go_to(:stairs)) fails :threatened_by(:mop)
  expect cornered.turn == 0
}

test "she takes only one step, even if it leaves the creature out of sight" {
  var game = mapped_room(is_passage: true)
  put_her(edit game, at(4))
  put_under(edit game, [:gloom], sip_turns)
  put_creature(edit game, :mop, at(1))
  put_fixture(edit game, :cauldron, at(2))  // This pens it in.
  expect travel(edit game, :go_to(:stairs)) == east(1) and game.splash_target() is none
  expect travel(edit game, :go_to(:stairs)) == east(6)
}

test "however dim her sight, it reaches the squares beside her" {
  var game = in_room([each(Tile.all)])
  put_under(edit game, [each(Effect.all)], sip_turns)
  expect game.in_sight().has(at(2).toward(each(Direction.all)))
}

test "o explores until a creature is in sight, then takes single steps, and never swats" {
  var app = App.new(1)
  expect_walk(edit app, "o", "jjlll")
  expect_walk(edit app, "o", "hhhjjjllj")
  cheese = app.game.cellar.creatures[app.game.splash_target() else panic("nothing is in sight")]
  for step in ["j", "j", "h"] { expect_walk(edit app, "o", step) }
  expect screen_after(edit app, "").contains("smells of lemon and garlic")
  expect_walk(edit app, "o", "l")
  expect_refusal(edit app, "o", "Not with the feral cheese right beside you.")

  expect cheese.species == :cheese and app.game.apprentice.hearts == 6
  expect app.game.cellar.creatures.all(creature => creature.health == creature.species.health)
  expect screen_after(edit app, "qy").contains("took 18 turns")
}
