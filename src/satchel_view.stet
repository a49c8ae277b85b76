// Shows the bottles that she carries, beside the map and as a menu in place of it.
import extra/term_ui as ui
import extra/tui { Run, Style }
import ./event { Subject }
import ./game { Game }
import ./menu { Purpose, potions_for, way_to_make }
import ./narration { subject_name, visible_effects }
import ./notebook_view { long_forecast, potion_label, short_forecast }
import ./potion { Potion }
import ./styles { faint, heading, plain }

const menu_rows = 9

fn bottle_row(game: Game, potion: Potion) -> List<Run> {
  [
    potion_label(potion),
    Run { text: "×{game.satchel.doses_of(potion)}".pad_end(4), style: plain },
    short_forecast(game.lab.notebook, potion),
  ]
}

pub fn summary(game: Game, rows: Size) {
  satchel = game.satchel
  carried = satchel.bottles().sum(bottle => bottle.doses)
  ui.styled_text([
    Run { text: "Satchel   ", style: heading },
    Run { text: "{carried} left, {satchel.doses_used} used", style: faint },
  ])

  potions = potions_for(game, :browse)
  shown = if potions.size > rows { potions.first_items(max(rows - 1, 0)) } else { potions[..] }
  for potion in shown { ui.styled_text(bottle_row(game, potion), wraps: false) }
  if shown.size < potions.size {
    ui.label("and {potions.size - shown.size} more (press i)", style: faint)
  }
}

// Who or what a choice from this menu will be tried on.
fn target(game: Game, purpose: Purpose) -> Subject? {
  match purpose {
    :splash => :creature(game.cellar.creatures[try game.splash_target()].species)
    :pour => :fixture(game.cellar.fixtures[try game.fixture_in_reach()].kind)
    else => none
  }
}

fn title(purpose: Purpose) -> Text {
  match purpose {
    :browse => "Your satchel"
    :sip => "Sip which?"
    :splash => "Splash which?"
    :pour => "Pour which?"
    :mix_first => "Mix which?"
    :mix_second(first) => "Mix {first.recipe()} with which?"
    :mix_result(_, _) => "To make what?"
  }
}

pub fn bottle_menu(game: Game, purpose: Purpose, selected: Size) {
  potions = potions_for(game, purpose)
  first = max(selected + 1 - menu_rows, 0)
  end = min(first + menu_rows, potions.size)
  showing = if potions.size > menu_rows { " {first + 1}-{end} of {potions.size}" } else { "" }
  ui.panel("{title(purpose)}{showing}", height: :fill, border_style: heading, () => {
    for index in first..end {
      potion = potions[index]
      color = Run { text: potion.color().name.pad_end(8), style: styles.of_color(potion.color()) }
      ui.styled_text([marker(index, selected), color] + bottle_row(game, potion), wraps: false)
    }

    ui.spacer()
    if target(game, purpose) is some(subject) {
      ui.text(
        "On {subject_name(subject)}, only {visible_effects(subject)} will show.",
        style: faint,
      )
    }

    if purpose is :mix_result(a, b) {
      rest = way_to_make(potions[selected], a, b).1
      ui.text(
        "A dose each of {a.recipe()} and {b.recipe()} makes one of this, and one of {rest.recipe()}.",
        style: faint,
      )
    }

    ui.text(long_forecast(game.lab.notebook, potions[selected]))
  })
}

// The first nine choices can be picked by their number.
pub fn marker(index: Size, selected: Size) -> Run {
  number = if index < 9 { "{index + 1}" } else { " " }
  if index == selected {
    Run { text: "{number} > ", style: Style { ..heading, reverse: true } }
  } else {
    Run { text: "{number}   ", style: faint }
  }
}
