// Shows the bottles that she carries, beside the map.
import extra/term_ui as ui
import extra/tui { Run }
import ./game { Game }
import ./menu { potions_for }
import ./notebook_view { potion_label, short_forecast }
import ./potion { Potion }
import ./styles { faint, heading, plain }

pub fn bottle_row(game: Game, potion: Potion) -> List<Run> {
  [
    potion_label(potion),
    Run { text: "×{game.satchel.doses_of(potion)}".pad_end(4), style: plain },
    short_forecast(game.lab.notebook, potion),
  ]
}

pub fn summary(game: Game, rows: Size) {
  satchel = game.satchel
  carried = satchel.bottles().sum(bottle => bottle.doses)
  ui.styled_text([
    Run { text: "Satchel   ", style: heading },
    Run { text: "{carried} left, {satchel.doses_used} used", style: faint },
  ])

  potions = potions_for(game, :browse)
  shown = if potions.size > rows { potions.first_items(max(rows - 1, 0)) } else { potions[..] }
  for potion in shown { ui.styled_text(bottle_row(game, potion), wraps: false) }
  if shown.size < potions.size {
    ui.label("and {potions.size - shown.size} more (press i)", style: faint)
  }
}
