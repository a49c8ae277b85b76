// Shows what the notebook knows. Nothing here looks at the true law.
import extra/term_ui as ui
import extra/tui { Run }
import ./event { Trial }
import ./game { Game }
import ./law { Effect }
import ./narration { effect_list, subject_name }
import ./notebook { Notebook, Verdict }
import ./potion { Ingredient, Potion }
import ./styles { faint, heading, insight, plain, remembered }

// Each effect has a name of two letters and one of a short word, for where its own won't fit.
pub table short_names(effect: Effect) -> (Str, Str) {
  :floating  => ("Fl", "float")
  :heaviness => ("Hv", "heavy")
  :shrinking => ("Sh", "shrink")
  :growth    => ("Gr", "grow")
  :glowing   => ("Gl", "glow")
  :gloom     => ("Gm", "gloom")
  :heat      => ("Ht", "heat")
  :frost     => ("Fr", "frost")
}

pub fn ingredient_name(ingredient: Ingredient) -> Run {
  Run { text: ingredient.name.pad_end(8), style: styles.of_pigment(ingredient.pigment) }
}

fn title(notebook: Notebook) {
  count = notebook.theory_count()
  ui.styled_text([
    Run { text: "Notebook  ", style: heading },
    Run {
      text: if count == 1 { "solved!" } else { "{count.with_commas()} theories" },
      style: faint,
    },
  ])
}

// A row for each ingredient, which is spelled out once only a few effects are left.
pub fn summary(notebook: Notebook) {
  title(notebook)
  for ingredient in Ingredient.all {
    left = notebook.candidates(ingredient)
    cells = match left {
      [known] => [Run { text: known.name, style: insight }]
      [a, b] => [Run { text: "{a.name} or {b.name}", style: plain }]
      else => Effect.all.map(effect => {
        if left.has(effect) {
          Run { text: "{short_names(effect).0} ", style: faint }
        } else {
          Run { text: "·  ", style: remembered }
        }
      })
    }

    ui.styled_text([ingredient_name(ingredient)] + cells, wraps: false)
  }
}

// The whole grid, and then the trials from the newest to the oldest, less the first `scrolled`.
pub fn page(game: Game, scrolled: Size) {
  notebook = game.lab.notebook
  ui.column(height: :fill, padding: (0, 1), () => {
    title(notebook)
    ui.label(" ".repeat(8) + Effect.all.map(effect => effect.name).join("  "), style: plain)
    for ingredient in Ingredient.all {
      cells = Effect.all.map(effect => grid_cell(notebook, ingredient, effect))
      ui.styled_text([ingredient_name(ingredient)] + cells, wraps: false)
    }

    ui.separator()
    if game.trials.is_empty() { ui.label("You haven't tried anything yet.", style: faint) }
    ui.canvas((edit frame) => {
      for y, trial in game.trials.reversed()[scrolled..].first_items(frame.rows) {
        frame.put_row(0, y, trial_row(trial, game.trials.size - scrolled - y))
      }
    })
  })
}

fn grid_cell(notebook: Notebook, ingredient: Ingredient, effect: Effect) -> Run {
  (mark, style) = match notebook.verdict(:ingredient_has(ingredient, effect)) {
    :certain => ("YES", insight)
    :possible => (" ?", plain)
    :ruled_out => (" ·", remembered)
  }

  indent = " ".repeat((effect.name.size - 3) / 2)
  Run { text: "{indent}{mark}".pad_end(effect.name.size + 2), style }
}

fn trial_row(trial: Trial, number: Int) -> List<Run> {
  (potion, seen) = (trial.observation.potion, trial.observation.seen)
  watched = trial.observation.watched.map(watched => watched.name).join(", ")
  scope = if trial.subject is :apprentice { "" } else { " ({watched})" }
  [
    Run { text: "{number}. ".pad_start(4), style: faint },
    potion_label(potion),
    Run { text: "on {subject_name(trial.subject)}{scope}".pad_end(38), style: faint },
    Run { text: if seen.is_empty() { "no change" } else { effect_list(seen) }, style: plain },
  ]
}

pub fn potion_label(potion: Potion) -> Run {
  Run { text: potion.recipe().pad_end(14), style: styles.of_color(potion.color()) }
}

// Sums up what a potion does, as in "float+glow", "float+?", "?" or "dud".
pub fn short_forecast(notebook: Notebook, potion: Potion) -> Run {
  var words = notebook.forecast(potion, :certain).map(effect => short_names(effect).1)
  is_settled = notebook.forecast(potion, :possible).is_empty()
  if is_settled and words.is_empty() { return Run { text: "dud", style: faint } }
  if not is_settled { words.push("?") }
  Run { text: words.join("+"), style: if is_settled { insight } else { plain } }
}

pub fn long_forecast(notebook: Notebook, potion: Potion) -> Text {
  (certain, possible) = (notebook.forecast(potion, :certain), notebook.forecast(potion, :possible))
  if certain.is_empty() and possible.is_empty() {
    return "Its ingredients cancel, but mixing would part them."
  }

  if possible.size == Effect.all.size { return "It could do anything." }

  var text = ""
  for (label, effects) in [("Surely", certain), ("Maybe", possible)] {
    if not effects.is_empty() {
      text.add("{label}: {effects.map(effect => effect.name).join(", ")}. ")
    }
  }

  text
}
