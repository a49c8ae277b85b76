import ./app { App }
import ./openings { first_bottle }
import ./player
import ./reader
import ./screens {
  key_row, last_trial_in_log, lines_after, menu_after, screen_after, words_beside_map,
}

test "the notebook's page lists every trial just as it's recorded, within 80 columns" {
  for trial in reader.all_trials() {
    row = trial_row(trial, 999).map(run => run.text).join("")
    expect reader.read_row(row) == (trial.subject, trial.observation)
    expect row.char_count() <= 80
  }
}

test "the notebook's page lists the trials, and scrolls" {
  var app = App.new(1)
  expect screen_after(edit app, "n").contains("You haven't tried anything yet.")
  expect screen_after(edit app, "n{first_bottle}s1").contains("You cross out 38,880 theories.")
  expect screen_after(edit app, "s1").contains("You knew that already.")
  expect screen_after(edit app, "n").contains("2. lemon+anise")

  text = screen_after(edit app, "jjj")
  expect text.contains("1. lemon+anise") and not text.contains("2. lemon+anise")
}

test "the screen marks what's ruled out, what's possible and what's certain" {
  var app = App.new(1)
  expect screen_after(edit app, "{first_bottle}s1").contains(
    each(
      "clove   Fl ·  Sh Gr Gl Gm Ht ·",
      "lemon   heaviness or frost",
      "lemon+anise   ×1  heavy+frost",
    )
  )
  expect screen_after(edit app, "n")
    .contains("lemon      ·          ?          ·        ·        ·       ·     ·      ?")
}

test "an ingredient that has been worked out is named, and so is a dud" {
  var app = App.new(3)
  while app.game.depth < 3 { player.make_move(edit app) }
  expect screen_after(edit app, "").contains(each("pepper  floating", "garlic  glowing"))
  expect screen_after(edit app, "i")
    .lines()
    .any(line => line.contains("honey+mint") and line.contains("dud"))
  expect screen_after(edit app, "qn").contains("pepper    YES         ·")
}

// The notebook's page has its grid from the fourth line, and room for nine trials below that.
fn expect_page_matches(app: App) {
  (lines, notebook) = (lines_after(app, "n"), app.game.lab.notebook)
  expect reader.effects_in(lines[3]) == Effect.all
  for row, ingredient in Ingredient.all {
    marks = Effect.all.map(effect => match notebook.verdict(:ingredient_has(ingredient, effect)) {
      :certain => "YES"
      :possible => "?"
      :ruled_out => "·"
    })

    expect lines[4 + row].words().list().join(" ") == "{ingredient.name} {marks.join(" ")}"
  }

  listed =
    lines[13..key_row].filter(line => not line.is_blank()).map(line => reader.read_row(line).1)
  expect listed == notebook.observations.reversed().first_items(9)
}

table abbreviations(effect: Effect) -> (Str, Str) {
  :floating  => ("Fl", "float")
  :heaviness => ("Hv", "heavy")
  :shrinking => ("Sh", "shrink")
  :growth    => ("Gr", "grow")
  :glowing   => ("Gl", "glow")
  :gloom     => ("Gm", "gloom")
  :heat      => ("Ht", "heat")
  :frost     => ("Fr", "frost")
}

fn expect_summary_matches(app: App) {
  (lines, notebook) = (lines_after(app, ""), app.game.lab.notebook)
  for row, ingredient in Ingredient.all {
    words = words_beside_map(lines[2 + row])
    shown =
      Effect.all.filter(effect => words.has(effect.name) or words.has(abbreviations(effect).0))
    expect words[0] == ingredient.name and shown == notebook.candidates(ingredient)
  }
}

fn expect_bottles_match(app: App) {
  (satchel, notebook) = (app.game.satchel, app.game.lab.notebook)
  for index, bottle in satchel.bottles().reversed() {
    inside = menu_after(app, "i" + "j".repeat(index))
    row = inside.first_where(line => line.contains(" > ")) else panic("no bottle is selected")
    expect reader.potion_in(row) == bottle.potion and row.contains("×{bottle.doses} ")

    certain = notebook.forecast(bottle.potion, :certain)
    possible = notebook.forecast(bottle.potion, :possible)
    var brief = certain.map(effect => abbreviations(effect).1)
    if not possible.is_empty() { brief.push("?") }
    expect row.words().last() == if brief.is_empty() { "dud" } else { brief.join("+") }

    text = inside.filter(line => not line.contains("×")).join(" ")
    (surely, maybe) = text.cut_text("Maybe:")
    expect reader.effects_in(surely) == certain and surely.contains("Surely:") != certain.is_empty()
    expect if text.contains("could do anything") {
      possible == Effect.all
    } else {
      possible == reader.effects_in(maybe else "")
    }

    expect text.contains("ingredients cancel") == brief.is_empty()
  }
}

test "after each trial of an expedition, every screen shows what the notebook knows" {
  var app = App.new(each(4, 5))
  while app.game.ending is none {
    count = app.game.trials.size
    player.make_move(edit app)
    if app.game.trials.size == count { continue }
    expect reader.read_log(last_trial_in_log(app)).1 == app.game.lab.notebook.observations[count]
    expect_page_matches(app)
    expect_summary_matches(app)
    expect_bottles_match(app)
  }

  (lab, rows) = (app.game.lab, menu_after(app, ""))
  for ingredient in Ingredient.all {
    row = rows.first_where(line => line.trim().starts_with(ingredient.name)) else ""
    expect reader.effects_in(row) == [lab.law.effect_of(ingredient)]
    expect row.contains("as you worked out") == (lab.notebook.candidates(ingredient).size == 1)
  }
}
