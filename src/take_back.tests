// Taking back, first by `Game.take_back`, then by the key `u`, and last against a twin.
import ./app { App }
import ./journey { travel }
import ./openings { first_bottle, into_the_darkness, to_the_cheese, to_the_darkness }
import ./player
import ./screens {
  above_log, app_after, expect_refusal, lines_after, map_row, satchel_listed, screen_after,
  screen_from_start,
}

// Unlike the player's comparison, this one sees the dice and what the hourglass goes back to.
fn expect_taken_back(before: Game, action: Action) {
  var game = copy before
  game.act(action)
  expect game.turn == before.turn + 1
  game.take_back()
  expect game.news == [:took_back] and game.turn == before.turn and game.depth == before.depth
  expect game.apprentice == before.apprentice and game.cellar == before.cellar
  expect game.satchel == before.satchel and game.satchel.bottles() == before.satchel.bottles()
  expect game.hourglass_left == before.hourglass_left
  expect game.satchel_on_arrival == before.satchel_on_arrival
  expect game.rng.stand_in() == before.rng.stand_in()
  expect_not_taken_back(game, :nothing_to_take_back)
}

fn expect_not_taken_back(before: Game, reason: Refusal) {
  var game = copy before
  game.take_back()
  expect game.news == [:refused(reason)]
  game.news = before.news
  player.expect_same_game(game, before)
}

test "a step, a swat, a wait, a mix and a turn of the hourglass can each be taken back" {
  var game = facing(:mop)
  (a, b) = (give(edit game, :heat, :frost), give(edit game, :floating, :gloom))
  game.cellar.bottles[at(1)] = Bottle { potion: a, doses: 2 }
  expect_taken_back(
    game,
    each(:walk(:west), :walk(:east), :wait, :mix(a, b, Pairing.all[0]), :turn_hourglass),
  )
}

test "taking back the stairs restores what the hourglass goes back to" {
  var game = in_room([])
  _ = give(edit game, :heat, :growth)
  expect_taken_back(game, :walk(:east))
}

test "a refused action isn't a turn to take back" {
  var game = in_room([:chasm])
  game.act(:walk(:east))
  expect_not_taken_back(game, :nothing_to_take_back)

  game.act(:walk(:west))
  game.act(:sip(Potion.of(:mint, :clove)))
  game.take_back()
  expect game.apprentice.at == at(2) and game.turn == 0
}

test "a sip, a splash or a pour isn't taken back, and nor is the turn before it" {
  var game = beside(:lantern)
  put_creature(edit game, :mop, at(1))
  game.act(:wait)
  potion = give(edit game, :floating, :gloom)
  game.act(each(:sip(potion), :splash(potion), :pour(potion)))
  expect game.trials.size == 1
  expect_not_taken_back(game, :trial_is_final)
  expect_taken_back(game, :wait)
}

test "a sip that makes her faint isn't taken back" {
  var game = in_room()
  set_hearts(edit game, 1)
  sip_new(edit game, :heat, :growth)
  expect game.news.has(:fainted)
  expect_not_taken_back(game, :trial_is_final)
}

test "a turn that wins or loses the expedition isn't taken back" {
  var won = in_room([]), lost = facing(:mop)
  won.depth = won.cellars.size - 1
  won.act(:walk(:east))
  drain_hourglass(edit lost)
  while lost.ending is none { lost.act(:wait) }
  expect won.ending == :won and lost.ending == :lost
  expect_not_taken_back(each(won, lost), :expedition_over)
}

test "taking back a journey takes back just its last step" {
  var game = in_room()
  put_bottle(edit game, at(6))
  map_what_she_sees(edit game)
  expect travel(edit game, :explore).size == 4
  game.take_back()
  expect game.apprentice.at == at(5) and game.turn == 3 and game.cellar.bottles.has(at(6))
}

const says_there_is_none = "There's nothing to take back."
const says_taken_back = "You take that back."

fn log_text(app: App) -> List<Text> {
  app.log.map(paragraph => "{paragraph.map(run => run.text).join("").trim()}")
}

// Presses `u`, and expects the log to keep what it said and add `words`. Returns the screen.
fn expect_u_says(edit app: App, words: Str) -> Text {
  said = log_text(app)
  text = screen_after(edit app, "u")
  expect text.contains(words) and log_text(app) == (said + ["{words}"]).last_items(app.log.size)
  expect app.log.size >= said.size
  text
}

test "u takes back a find, and no more, and the bottle can be found again" {
  var app = App.new(1)
  _ = expect_u_says(edit app, says_there_is_none)
  expect screen_after(edit app, first_bottle).contains("smells of lemon and anise")
  bottle = app.game.apprentice.at

  expect expect_u_says(edit app, says_taken_back).contains("0 left, 0 used")
  expect app.game.apprentice.at == bottle.toward(:west)
    and lines_after(app, "")[bottle.y + map_row].contains("@!")
  _ = expect_u_says(edit app, says_there_is_none)

  expect screen_after(edit app, "l").contains("2 left, 0 used")
  expect log_text(app).last() == log_text(app)[2]
  expect screen_after(edit app, "qy").contains("took 5 turns")
}

test "u looks past a bump, reading and menus" {
  var app = app_after(first_bottle + each("lnx?x", "iqsqgqrnqn", "mtp"))
  expect expect_u_says(edit app, says_taken_back).contains("0 left, 0 used")
  expect screen_after(edit app, "qy").contains("took 4 turns")
}

test "u looks past o being refused in the darkness, and on the floor beyond it o is as ever" {
  var app = app_after("{into_the_darkness}o", expedition: 196)
  expect expect_u_says(edit app, says_taken_back).contains("heavy+glow 9 ")
  expect screen_after(edit app, "lll").contains("heavy+glow 6 ")
  expect_refusal(edit app, "o", "There's nothing more to explore on this side.")
}

test "u only closes the notebook, the help or a question, and does nothing in a menu" {
  expect screen_from_start("{first_bottle}nu").contains("2 left, 0 used")
  for key in "n?rq".chars {
    expect screen_from_start("{first_bottle}{key}u") == screen_from_start(first_bottle)
  }

  for key in "isg".chars {
    expect screen_from_start("{first_bottle}{key}u") == screen_from_start("{first_bottle}{key}")
  }
}

test "u doesn't take back a sip, even after the wait that follows it" {
  var app = app_after("{first_bottle}s1")
  expect expect_u_says(edit app, "What's been tried can't be taken back.")
    .contains(each("heavy+frost 29", "♥♥♥♥♥·", "1 left, 1 used", "1,440 theories"))
  expect screen_after(edit app, ".").contains("heavy+frost 28")
  expect expect_u_says(edit app, says_taken_back).contains("heavy+frost 29")
  expect expect_u_says(edit app, says_there_is_none).contains("1 left, 1 used")
}

test "u takes back a mix, and the bottles keep their order" {
  var app = app_after(to_the_darkness + "m111")
  made = log_text(app).last() else ""
  expect made.contains("pepper+garlic") and made.contains("lemon+anise")
  expect expect_u_says(edit app, says_taken_back).contains("heavy+glow 29")

  expect satchel_listed(app)
    == ["garlic+anise ×2", "pepper+lemon ×2", "lemon+garlic ×1", "lemon+anise ×1"]
}

test "u takes back the stairs, and the hourglass then starts the cellar above again" {
  var app = app_after(to_the_darkness)
  below = screen_after(edit app, "hjhhhhhh")
  expect below.contains("2/5 The Pickling Vaults") and below.contains("♥♥♥♥♥♥")
  expect expect_u_says(edit app, says_taken_back)
    .contains(each("1/5 The Root Cellar", "heavy+glow 22", "♥♥♥♥··"))
  expect app.game.apprentice.at == app.game.cellar.stairs.toward(:east)

  expect screen_after(edit app, "ry").contains("0 left, 0 used") and app.game.depth == 0
  expect app.game.apprentice.at == app.game.cellars[0].entrance
}

test "u takes back a turn of the hourglass" {
  var app = app_after(to_the_darkness)
  before = above_log(app)
  expect screen_after(edit app, "ry").contains("hourglass ×2")
  expect expect_u_says(edit app, says_taken_back).contains("hourglass ×3")
    and above_log(app) == before
  expect screen_after(edit app, "qy").contains("took 170 turns and 3 trials")
}

test "u takes back fainting, and the same key gets the same bite" {
  var app = app_after(to_the_cheese + ".".repeat(16))
  before = above_log(app)
  expect screen_after(edit app, ".").contains("hourglass ×2") and app.game.news.has(:fainted)
  expect expect_u_says(edit app, says_taken_back)
    .contains(each("♥·····", "hourglass ×3", "4 left, 0 used"))
  expect above_log(app) == before
    and app.game.cellar.creatures.any(
      creature => creature.species == :cheese and creature.at.steps_to(app.game.apprentice.at) == 1
    )

  expect screen_after(edit app, ".").contains("hourglass ×2") and app.game.news.has(:fainted)
  expect screen_after(edit app, "qy").contains("took 35 turns")
}

test "u does nothing once fainting has ended the expedition and shown the true effects" {
  var app = app_after("ryryry" + to_the_cheese)
  while app.game.ending is none { app.press(:char('.')) }
  page = screen_after(edit app, "")
  expect page.contains("You faint.") and page.contains("pepper  glowing")
  expect screen_after(edit app, "u") == page
}

test "the log tells of each turn that's taken back, and of a repeated refusal once" {
  expect log_text(app_after("jujuju"))[1..] == [says_taken_back, says_taken_back, says_taken_back]
  expect log_text(app_after("juuuss"))[1..]
    == [says_taken_back, says_there_is_none, "Your satchel is empty."]
  expect log_text(app_after("juss"))[1..] == [says_taken_back, "Your satchel is empty."]
}

// Plays on in both games by the same keys. The hourglass shows what each would go back to.
fn expect_same_future(take a: App, take b: App) {
  for key in [".", "r", "y", "."] {
    player.press(edit a, key)
    player.press(edit b, key)
    player.expect_same_game(a.game, b.game)
  }
}

// The twin never presses `u`. It's swapped for a copy of itself from before the turn.
test "after u, the game goes on as a twin's does that never took the turn" (seed: u64) {
  var app = App.new(seed), rng = random.new(seed)
  var twin = copy app, earlier: App? = none, was_trial = false
  careless_keys = "hjklhjkl..stpmmin?rry11223".char_list()
  for _ in 0..400 {
    before = twin
    if before.game.ending is not none { break }
    is_playing = app.mode is :playing
    is_momentous = not app.game.news.is_empty() and rng.chance(0.4)
    if is_playing and (is_momentous or rng.chance(0.05)) {
      app.press(:char('u'))
      words = if was_trial {
        "What's been tried can't be taken back."
      } else if earlier is none {
        says_there_is_none
      } else {
        says_taken_back
      }

      expect app.log.last()?.first()?.text == words
      if earlier.take() is some(past) { twin = past }
      twin.press(:escape)  // The turn may have been chosen from a menu.
      expect_same_future(app, twin)
    } else if is_playing and rng.chance(0.85) {
      player.make_move(edit app)
      player.make_move(edit twin)
    } else {
      key = "{careless_keys[rng.below(careless_keys.size)]}"
      player.press(edit app, key)
      player.press(edit twin, key)
    }

    if twin.game.turn > before.game.turn {
      was_trial = twin.game.trials.size > before.game.trials.size
      earlier = if was_trial { none } else { before }
    }

    expect (app.mode, app.game.turn) == (twin.mode, twin.game.turn)
    expect app.game.apprentice == twin.game.apprentice and app.game.cellar == twin.game.cellar
  }
}
