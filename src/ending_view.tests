// Giving up, and the last page.
import random
import ./app { App }
import ./player
import ./reader
import ./screens { menu_after, screen_after, screen_from_start }

test "giving up asks first, and any answer but y carries on" {
  var app = App.new(1)
  text = screen_after(edit app, "q")
  expect text.contains("abandon the expedition") and not text.contains("The wizard comes")
  expect screen_after(edit app, each("n", "q", "Y", "j", "\r")) == screen_from_start("")
  _ = screen_after(edit app, "j")
  expect app.mode == :playing and app.game.ending is none and app.game.turn == 1
}

test "giving up shows the last page, where she can only read the notebook and leave" {
  var app = App.new(1)
  page = screen_after(edit app, "qy")
  expect page.contains("The wizard comes to fetch you") and not page.contains("as you worked out")
  expect page.contains("Expedition 1 took 0 turns and 0 trials.")
  expect page.contains("pepper  glowing") and page.contains("anise   frost")
  expect reader.effects_in(menu_after(app, "").join(" ")).size == 8

  for keys in ["j", ".", "s", "r", "y", "t", "p", "m", "o", "g", "u"] {
    expect screen_after(edit app, keys) == page
  }

  expect screen_after(edit app, "n").contains("You haven't tried anything yet.")
  expect screen_after(edit app, "n") == page and app.mode == :playing
  _ = screen_after(edit app, "q")
  expect app.mode == :done
}

test "she can give up when she's stuck, and the expedition doesn't end until she does" {
  var app = App.new(1)
  _ = screen_after(edit app, "ryryry")
  player.gather_by_strongbox(edit app)
  while not app.game.satchel.bottles().is_empty() { _ = screen_after(edit app, "p1") }
  expect screen_after(edit app, ".").contains("You're stuck") and app.game.ending is none

  before = app.game
  expect screen_after(edit app, "qy")
    .contains("took {before.turn} turns and {before.trials.size} trials")
  expect app.game.ending == :lost and app.game.satchel == before.satchel
  expect app.game.lab.notebook.observations == before.lab.notebook.observations
}

test "a lost expedition ends with the truth, and q then leaves at once" {
  var app = App.new(1)
  _ = screen_after(edit app, "ryryry")
  while app.game.ending is none {
    creature = app.game.cellar.creatures[0]
    if creature.at.steps_to(app.game.apprentice.at) > 1 {
      player.step_toward(edit app, creature.at)
    } else {
      app.press(:char('.'))
    }
  }

  expect screen_after(edit app, "s")
    .contains(each("The wizard comes to fetch you", "You faint.", "anise", "Expedition 1 took"))
  _ = screen_after(edit app, "q")
  expect app.mode == :done
}

test "whatever she presses, there's no playing on once the last page has shown" (seed: u64) {
  var app = App.new(seed), rng = random.new(seed), last_page: Game? = none
  for _ in 0..rng.below(40) { player.make_move(edit app) }
  keys = "qqqyyynrs1j.?u".char_list()
  for _ in 0..40 {
    text = screen_after(edit app, "{keys[rng.below(keys.size)]}")
    if last_page is none and text.contains("Expedition {seed} took") { last_page = app.game }
    if last_page is some(game) {
      expect app.game.turn == game.turn and app.game.refusal(:wait) == :expedition_over
    }
  }
}
