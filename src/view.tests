import random
import ./law { Effect }
import ./openings { first_bottle }
import ./player
import ./potion { Ingredient }
import ./reader
import ./screens {
  key_row, last_trial_in_log, lines_after, log_after, menu_after, screen_after, screen_from_start,
  words_beside_map,
}

test "the first screen shows where she is and what she needs" {
  text = screen_from_start("")
  expect text.contains(each("1/5 The Root Cellar", "@", "!", "♥♥♥♥♥♥", "The stairs need"))
}

test "the arrows and hjkl both walk" {
  expect screen_from_start("l") != screen_from_start("")
  expect screen_from_start("\x1b[C\x1b[B") == screen_from_start("lj")
}

test "giving up asks first, and any answer but y carries on" {
  var app = App.new(1)
  text = screen_after(edit app, "q")
  expect text.contains("abandon the expedition") and not text.contains("The wizard comes")
  expect screen_after(edit app, each("n", "q", "Y", "j", "\r")) == screen_from_start("")
  _ = screen_after(edit app, "j")
  expect app.mode == :exploring and app.game.ending is none and app.game.turn == 1
}

test "giving up shows the last page, where she can only read the notebook and leave" {
  var app = App.new(1)
  page = screen_after(edit app, "qy")
  expect page.contains("The wizard comes to fetch you") and not page.contains("as you worked out")
  expect page.contains("Expedition 1 took 0 turns and 0 trials.")
  expect page.contains("pepper  glowing") and page.contains("anise   frost")
  expect reader.effects_in(menu_after(app, "").join(" ")).size == 8

  for keys in ["j", ".", "s", "r", "y", "t", "p", "m", "o", "g", "u"] {
    expect screen_after(edit app, keys) == page
  }

  expect screen_after(edit app, "n").contains("You haven't tried anything yet.")
  expect screen_after(edit app, "n") == page and app.mode == :exploring
  _ = screen_after(edit app, "q")
  expect app.mode == :done
}

test "she can give up when she's stuck, and the expedition doesn't end until she does" {
  var app = App.new(1)
  _ = screen_after(edit app, "ryryry")
  player.gather_by_strongbox(edit app)
  while not app.game.satchel.bottles().is_empty() { _ = screen_after(edit app, "p1") }
  expect screen_after(edit app, ".").contains("You're stuck") and app.game.ending is none

  before = app.game
  expect screen_after(edit app, "qy")
    .contains("took {before.turn} turns and {before.trials.size} trials")
  expect app.game.ending == :lost and app.game.satchel == before.satchel
  expect app.game.lab.notebook.observations == before.lab.notebook.observations
}

test "whatever she presses, there's no playing on once the last page has shown" (seed: u64) {
  var app = App.new(seed), rng = random.new(seed), last_page: Game? = none
  for _ in 0..rng.below(40) { player.make_move(edit app) }
  keys = "qqqyyynrs1j.?u".char_list()
  for _ in 0..40 {
    text = screen_after(edit app, "{keys[rng.below(keys.size)]}")
    if last_page is none and text.contains("Expedition {seed} took") { last_page = app.game }
    if last_page is some(game) {
      expect app.game.turn == game.turn and app.game.refusal(:wait) == :expedition_over
    }
  }
}

test "a small terminal is told what size it needs" {
  expect screen_from_start("", each((79, 24), (80, 23))).contains("needs a terminal of 80 by 24")
}

test "the notebook's page lists the trials, and scrolls" {
  var app = App.new(1)
  expect screen_after(edit app, "n").contains("You haven't tried anything yet.")
  expect screen_after(edit app, "n{first_bottle}s1").contains("You cross out 38,880 theories.")
  expect screen_after(edit app, "s1").contains("You knew that already.")
  expect screen_after(edit app, "n").contains("2. lemon+anise")

  text = screen_after(edit app, "jjj")
  expect text.contains("1. lemon+anise") and not text.contains("2. lemon+anise")
}

test "bumping into something again doesn't fill the log" {
  expect screen_from_start("lll").count("A cauldron of cold stew") == 1
}

test "a lost expedition ends with the truth, and q then leaves at once" {
  var app = App.new(1)
  _ = screen_after(edit app, "ryryry")
  while app.game.ending is none {
    creature = app.game.cellar.creatures[0]
    if creature.at.steps_to(app.game.apprentice.at) > 1 {
      player.step_toward(edit app, creature.at)
    } else {
      app.press(:char('.'))
    }
  }

  expect screen_after(edit app, "s")
    .contains(each("The wizard comes to fetch you", "You faint.", "anise", "Expedition 1 took"))
  _ = screen_after(edit app, "q")
  expect app.mode == :done
}

test "the help fits on the screen" {
  text = screen_from_start("?")
  expect text.contains(each("Opposites cancel", "So does fainting.", "rabid mop"))
    and not text.contains("…")
  expect screen_from_start("?x") == screen_from_start("")
}

test "the key line and the help show every key between them" {
  app = App.new(1)
  expect lines_after(app, "")[key_row]
    == "o explore g go s sip t splash p pour m mix n notebook r hourglass ? help q quit"

  help = lines_after(app, "?")
  expect help[6..17].map(line => "{line.cut(' ').0}").join(" ") == "arrows, o g s t p m n i r u"
  expect help[5].ends_with("but it slows you down.") and help[16].ends_with("a splash or a pour.")
  expect help[22].contains("$ strongbox") and help[key_row] == "any key go back"
}

test "nothing is cut short on any screen of a whole expedition" {
  var app = App.new(each(2, 3))
  while app.game.ending is none {
    player.make_move(edit app)
    if app.game.news.is_empty() { continue }
    for keys in ["", "ik", "n", "mk\rk", "m11", "t", "p"] {
      var browsing = copy app
      expect not screen_after(edit browsing, keys).contains("…")
    }
  }

  expect screen_after(edit app, "").contains("You bring up the wine")
}

test "keys do nothing while the game can't be seen" {
  var app = App.new(1)
  _ = screen_after(edit app, "jjry", (40, 10))
  expect app.game.turn == 0
}

test "the screen marks what's ruled out, what's possible and what's certain" {
  var app = App.new(1)
  expect screen_after(edit app, "{first_bottle}s1").contains(
    each(
      "clove   Fl ·  Sh Gr Gl Gm Ht ·",
      "lemon   heaviness or frost",
      "lemon+anise   ×1  heavy+frost",
    )
  )
  expect screen_after(edit app, "n")
    .contains("lemon      ·          ?          ·        ·        ·       ·     ·      ?")
}

test "an ingredient that has been worked out is named, and so is a dud" {
  var app = App.new(3)
  while app.game.depth < 3 { player.make_move(edit app) }
  expect screen_after(edit app, "").contains(each("pepper  floating", "garlic  glowing"))
  expect screen_after(edit app, "i")
    .lines()
    .any(line => line.contains("honey+mint") and line.contains("dud"))
  expect screen_after(edit app, "qn").contains("pepper    YES         ·")
}

// The notebook's page has its grid from the fourth line, and room for nine trials below that.
fn expect_page_matches(app: App) {
  (lines, notebook) = (lines_after(app, "n"), app.game.lab.notebook)
  expect reader.effects_in(lines[3]) == Effect.all
  for row, ingredient in Ingredient.all {
    marks = Effect.all.map(effect => match notebook.verdict(:ingredient_has(ingredient, effect)) {
      :certain => "YES"
      :possible => "?"
      :ruled_out => "·"
    })

    expect lines[4 + row].words().list().join(" ") == "{ingredient.name} {marks.join(" ")}"
  }

  listed =
    lines[13..key_row].filter(line => not line.is_blank()).map(line => reader.read_row(line).1)
  expect listed == notebook.observations.reversed().first_items(9)
}

table abbreviations(effect: Effect) -> (Str, Str) {
  :floating  => ("Fl", "float")
  :heaviness => ("Hv", "heavy")
  :shrinking => ("Sh", "shrink")
  :growth    => ("Gr", "grow")
  :glowing   => ("Gl", "glow")
  :gloom     => ("Gm", "gloom")
  :heat      => ("Ht", "heat")
  :frost     => ("Fr", "frost")
}

fn expect_summary_matches(app: App) {
  (lines, notebook) = (lines_after(app, ""), app.game.lab.notebook)
  for row, ingredient in Ingredient.all {
    words = words_beside_map(lines[2 + row])
    shown =
      Effect.all.filter(effect => words.has(effect.name) or words.has(abbreviations(effect).0))
    expect words[0] == ingredient.name and shown == notebook.candidates(ingredient)
  }
}

fn expect_bottles_match(app: App) {
  (satchel, notebook) = (app.game.satchel, app.game.lab.notebook)
  for index, bottle in satchel.bottles().reversed() {
    inside = menu_after(app, "i" + "j".repeat(index))
    row = inside.first_where(line => line.contains(" > ")) else panic("no bottle is selected")
    expect reader.potion_in(row) == bottle.potion and row.contains("×{bottle.doses} ")

    certain = notebook.forecast(bottle.potion, :certain)
    possible = notebook.forecast(bottle.potion, :possible)
    var brief = certain.map(effect => abbreviations(effect).1)
    if not possible.is_empty() { brief.push("?") }
    expect row.words().last() == if brief.is_empty() { "dud" } else { brief.join("+") }

    text = inside.filter(line => not line.contains("×")).join(" ")
    (surely, maybe) = text.cut_text("Maybe:")
    expect reader.effects_in(surely) == certain and surely.contains("Surely:") != certain.is_empty()
    expect if text.contains("could do anything") {
      possible == Effect.all
    } else {
      possible == reader.effects_in(maybe else "")
    }

    expect text.contains("ingredients cancel") == brief.is_empty()
  }
}

test "after each trial of an expedition, every screen shows what the notebook knows" {
  var app = App.new(each(4, 5))
  while app.game.ending is none {
    count = app.game.trials.size
    player.make_move(edit app)
    if app.game.trials.size == count { continue }
    expect reader.read_log(last_trial_in_log(app)).1 == app.game.lab.notebook.observations[count]
    expect_page_matches(app)
    expect_summary_matches(app)
    expect_bottles_match(app)
  }

  (lab, rows) = (app.game.lab, menu_after(app, ""))
  for ingredient in Ingredient.all {
    row = rows.first_where(line => line.trim().starts_with(ingredient.name)) else ""
    expect reader.effects_in(row) == [lab.law.effect_of(ingredient)]
    expect row.contains("as you worked out") == (lab.notebook.candidates(ingredient).size == 1)
  }
}

test "a turn that overflows the log still shows its trial, and how it ended" {
  var app = App.new(106)
  while app.game.turn < 131 { player.make_move(edit app) }

  // Two newts each snap twice while she's heavy, and she faints.
  log = log_after(app, "......s1")
  expect reader.read_log(log).1.seen == [:heaviness, :glowing] and log.contains("… The ink newt")
  expect log.ends_with(
    "You faint. The hourglass turns, and you've only just arrived. Your notebook remembers."
  )
}
