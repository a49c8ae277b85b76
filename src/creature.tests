// What creatures do to her, and what she does to them.
import ./app { App }
import ./apprentice { max_hearts, sip_turns }
import ./game {
  Game, at, drain_hourglass, edit_cellar, facing, in_room, put_creature, put_under, repeat, sip_new,
  splash_new,
}
import ./openings { to_the_cheese }
import ./player
import ./screens {
  app_after, expect_menu_keeps_its_word, lines_after, log_after, map_row, screen_after, styled_rows,
}

fn glyph_at(app: App, square: Point) -> Char {
  lines_after(app, "")[map_row + square.y].char_list()[square.x]
}

// The squares of the map that are underlined.
fn underlined(app: App) -> List<Point> {
  var points = List<Point>()
  for row, runs in styled_rows(app) {
    styles_in_row = runs.flat_map(run => List.filled(run.text.char_count(), run.style))
    for x, style in styles_in_row {
      if style.underline { points.push(Point { x, y: row - map_row }) }
    }
  }

  points
}

// Hunting and swatting.

test "a creature hunts her down, unless she's wrapped in gloom" {
  var game = facing(:mop, 7), hidden = facing(:mop, 7)
  drain_hourglass(edit game)
  repeat(edit game, sip_turns - 2, :wait)
  expect game.apprentice.hearts == 0 and game.ending == :lost

  sip_new(edit hidden, :gloom, :growth)
  repeat(edit hidden, sip_turns - 2, :wait)
  expect hidden.apprentice.hearts == max_hearts
}

test "walking into a creature swats it, or slips past it if she's small" {
  var game = facing(:mop)
  game.act(:walk(:east))
  expect game.cellar.creatures[0].health == 3 and game.apprentice.at == at(2)

  sip_new(edit game, :shrinking, :glowing)
  game.act(:walk(:east))
  expect game.cellar.creatures[0].at == at(2) and game.apprentice.at == at(3)

  sip_new(edit game, :growth, :glowing)
  game.act(:walk(:west))
  expect game.cellar.creatures.is_empty()
}

test "the feral cheese takes three swats, or two while she's heavy" {
  (sip, swats) = each(("", 3), ("s2", 2))
  var app = app_after(to_the_cheese)
  expect glyph_at(app, app.game.apprentice.at.toward(:south)) == 'c'
  _ = screen_after(edit app, sip)
  expect lines_after(app, "")[0].contains("heavy+frost") == (sip == "s2")

  routed = "You swat the feral cheese, and it runs off for good."
  expect not screen_after(edit app, "j".repeat(swats - 1)).contains(routed)
  expect screen_after(edit app, "j").contains(routed)
}

// What a splash does.

test "a frozen creature stays still, and then thaws" {
  var game = facing(:teapot)
  splash_new(edit game, :frost, :glowing)
  repeat(edit game, stun_turns - 1, :wait)
  expect game.apprentice.hearts == max_hearts and game.cellar.creatures[0].at == at(3)
  repeat(edit game, 10, :wait)
  expect game.apprentice.hearts < max_hearts
}

test "a frozen creature doesn't thaw early because she's heavy" {
  var game = in_room()
  sip_new(edit game, :heaviness, :growth)
  put_creature(edit game, :teapot, at(3))
  splash_new(edit game, :frost, :glowing)
  repeat(edit game, stun_turns - 1, :wait)
  expect game.apprentice.is_under(:heaviness) and game.apprentice.hearts == max_hearts
  expect game.hourglass_left == 3
}

test "a creature is stopped for just 20 turns, whatever she's under" {
  var game = facing(:mop, 6)
  put_under(edit game, [each(Effect.all)], sip_turns)
  stopper = each(Effect.heaviness, Effect.glowing, Effect.gloom, Effect.frost)
  edit_cellar(edit game, (edit cellar) => cellar.creatures[0].undergo([stopper]))
  for _ in 0..20 {
    expect game.cellar.creatures[0].stunned_turns > 0
    game.act(:wait)
    expect game.cellar.creatures[0].at == at(6)
  }

  expect game.cellar.creatures[0].stunned_turns == 0
}

test "growth makes a creature worse, unless it's driven off too" {
  var game = facing(:cheese, 6)
  splash_new(edit game, :growth, :gloom)
  expect game.cellar.creatures[0].bite() == 2 and game.cellar.creatures[0].health == 5

  game = facing(:mop)
  splash_new(edit game, :floating, :growth)
  expect game.cellar.creatures.is_empty()
}

test "both effects of a splash take hold, so a frozen giant thaws and then bites for two hearts" {
  var app = app_after("oot1", expedition: 8)
  expect log_after(app, "").contains(
    each(
      "lemon+anise on the feral cheese.",
      "Oh dear, it's twice the size (growth). It freezes solid (frost).",
    )
  )

  [square] = underlined(app) else panic("no creature is underlined")
  for _ in 0..20 {
    expect glyph_at(app, square) == 'C'
    player.press(edit app, ".")
  }

  expect glyph_at(app, square) != 'C'
  text = screen_after(edit app, ".".repeat(16))
  expect text.contains("♥♥♥♥♥♥") and not text.contains("bites!")
  expect screen_after(edit app, ".").contains(each("The feral cheese bites!", "♥♥♥♥··"))
}

// Which creature a splash hits.

// The teapot, at x = 1, was generated first. Either would float away.
fn between(teapot_turns: Size, mop_turns: Size, mop_x: Int = 3) -> Game {
  var game = in_room()
  put_creature(edit game, :teapot, at(1), teapot_turns)
  put_creature(edit game, :mop, at(mop_x), mop_turns)
  game
}

fn expect_splash_hits(take game: Game, species: Species) {
  splash_new(edit game, :floating, :gloom)
  expect game.trials[0].subject == :creature(species)
  expect game.cellar.creatures.size == 1 and game.cellar.creatures[0].species != species
}

fn expect_splash_is_shown(app: App, creature: Creature) {
  expect underlined(app) == [creature.at]
  expect_menu_keeps_its_word(app, "t", 1, :creature(creature.species))
}

test "a splash needs a creature in sight" {
  var game = facing(:mop, 12)
  splash_new(edit game, :floating, :shrinking)
  expect game.news == [:refused(:nothing_to_splash)] and game.satchel.doses_used == 0
}

test "a splash hits the nearest creature, and shows only that creature's traits" {
  var game = facing(:mop, 6)
  put_creature(edit game, :bookbat, at(4))
  splash_new(edit game, :floating, :shrinking)
  expect game.trials[0].observation.seen == [:floating]
  expect game.cellar.creatures.map(creature => creature.species) == [:mop]
}

test "of two that are equally near, a splash hits the one that's awake" {
  turns = each(1, stun_turns)
  expect_splash_hits(between(turns, 0), :mop)
  expect_splash_hits(between(0, turns), :teapot)
}

test "if both are awake or both are stopped, a splash hits the one that was generated first" {
  (teapot_turns, mop_turns) = each((0, 0), (stun_turns, 1), (1, stun_turns))
  expect_splash_hits(between(teapot_turns, mop_turns), :teapot)
}

test "a splash hits a stopped creature that's nearer than one that's awake" {
  expect_splash_hits(between(stun_turns, 0, mop_x: 4), :teapot)
}

test "a stopped creature is underlined, named and hit only if it's nearer than one that's awake" {
  (seed, turn, steps_to_awake) = each((93, 113, 1), (80, 229, 2))
  var app = App.new(u64(seed))
  while app.game.turn < turn { player.make_move(edit app) }

  at = app.game.apprentice.at
  [first, second] = app.game.cellar.creatures.filter(creature => creature.at.steps_to(at) <= 2)
    else panic("there aren't two creatures near her")
  expect first.is_stopped() and first.at.steps_to(at) == 1 and first.species != second.species
  expect not second.is_stopped() and second.at.steps_to(at) == steps_to_awake
  expect_splash_is_shown(app, if steps_to_awake == 1 { second } else { first })
}

test "all through an expedition, a splash would hit the creature that's underlined" {
  var app = App.new(50)
  while app.game.ending is none {
    if app.game.splash_target() is some(index) {
      expect_splash_is_shown(app, app.game.cellar.creatures[index])
    } else {
      expect underlined(app).is_empty()
    }

    player.make_move(edit app)
  }
}
