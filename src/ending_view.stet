// The last page, which is the only one that shows the true law.
import extra/term_ui as ui
import extra/tui { Run }
import ./game { Ending, Game }
import ./notebook_view { ingredient_name }
import ./potion { Ingredient }
import ./styles { faint, heading, insight, plain }

table story(ending: Ending) -> (Str, Str) {
  :won  => ("You bring up the wine", "The wizard doesn't look up from his book. \"Ah. Did I say red? I meant the white.\"")
  :lost => ("The wizard comes to fetch you", "He carries you upstairs under one arm, and the wine under the other.")
}

pub fn page(game: Game, ending: Ending, seed: u64) {
  (title, text) = story(ending)
  ui.panel(title, width: :fill, height: :fill, padding: (1, 0), border_style: heading, () => {
    ui.text(text)
    ui.spacer()
    for ingredient in Ingredient.all {
      is_known = game.lab.notebook.known_effect(ingredient) is not none
      ui.styled_text([
        ingredient_name(ingredient),
        Run {
          text: game.lab.law.effect_of(ingredient).name.pad_end(11),
          style: if is_known { insight } else { plain },
        },
        Run { text: if is_known { "as you worked out" } else { "" }, style: faint },
      ])
    }

    ui.spacer()
    ui.label(
      "Expedition {seed} took {game.turn.with_noun("turn", "turns")} and {game.trials.size.with_noun("trial", "trials")}.",
      style: faint,
    )
  })
}
