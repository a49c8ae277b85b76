// The menus of bottles and of places, which are shown in place of the map.
import extra/term_ui as ui
import extra/tui { Run, Style }
import ./chart { Chart, Place, Way }
import ./event { Subject }
import ./game { Game }
import ./journey { chart_of }
import ./menu { Menu, Purpose, potions_for, way_to_make }
import ./narration { place_name, subject_name, visible_effects }
import ./notebook_view { long_forecast }
import ./satchel_view { bottle_row }
import ./styles { bad, faint, heading, plain }

// These two needn't agree, since a line keeps its number as the menu scrolls. The first is how many
// bottles fit above the forecast, and the second is how many digits there are to pick a line with.
const menu_rows = 9
const numbered_lines = 9

pub fn panel(game: Game, menu: Menu, selected: Size) {
  match menu {
    :bottles(purpose) => bottle_menu(game, purpose, selected)
    :places => place_menu(chart_of(game), selected)
  }
}

fn marker(index: Size, selected: Size) -> Run {
  number = if index < numbered_lines { "{index + 1}" } else { " " }
  if index == selected {
    Run { text: "{number} > ", style: Style { ..heading, reverse: true } }
  } else {
    Run { text: "{number}   ", style: faint }
  }
}

fn bottle_menu(game: Game, purpose: Purpose, selected: Size) {
  potions = potions_for(game, purpose)
  first = max(selected + 1 - menu_rows, 0)
  end = min(first + menu_rows, potions.size)
  showing = if potions.size > menu_rows { " {first + 1}-{end} of {potions.size}" } else { "" }
  ui.panel("{title(purpose)}{showing}", height: :fill, border_style: heading, () => {
    for index in first..end {
      potion = potions[index]
      color = Run { text: potion.color().name.pad_end(8), style: styles.of_color(potion.color()) }
      ui.styled_text([marker(index, selected), color] + bottle_row(game, potion), wraps: false)
    }

    ui.spacer()
    if target(game, purpose) is some(subject) {
      ui.text(
        "On {subject_name(subject)}, only {visible_effects(subject)} will show.",
        style: faint,
      )
    }

    if purpose is :mix_result(a, b) {
      rest = way_to_make(potions[selected], a, b).1
      ui.text(
        "A dose each of {a.recipe()} and {b.recipe()} makes one of this, and one of {rest.recipe()}.",
        style: faint,
      )
    }

    ui.text(long_forecast(game.lab.notebook, potions[selected]))
  })
}

fn title(purpose: Purpose) -> Text {
  match purpose {
    :browse => "Your satchel"
    :sip => "Sip which?"
    :splash => "Splash which?"
    :pour => "Pour which?"
    :mix_first => "Mix which?"
    :mix_second(first) => "Mix {first.recipe()} with which?"
    :mix_result(_, _) => "To make what?"
  }
}

// Who or what a choice from this menu will be tried on.
fn target(game: Game, purpose: Purpose) -> Subject? {
  match purpose {
    :splash => :creature(game.cellar.creatures[try game.splash_target()].species)
    :pour => :fixture(game.cellar.fixtures[try game.fixture_in_reach()].kind)
    else => none
  }
}

fn place_menu(chart: Chart, selected: Size) {
  ui.panel("Go where?", height: :fill, border_style: heading, () => {
    for index, place in chart.places() {
      ui.styled_text([marker(index, selected)] + place_row(chart, place), wraps: false)
    }
  })
}

fn place_row(chart: Chart, place: Place) -> List<Run> {
  way = chart.way(:go_to(place))
  var row: List<Run> = [
    Run { text: place_name(place).pad_end(10), style: plain },
    Run { text: length(way).pad_end(12), style: if way is :away(_, _) { plain } else { faint } },
  ]

  bottles = chart.bottle_count()
  if place is :stairs and bottles > 0 {
    row.push(Run { text: "leaves {bottles.with_noun("bottle", "bottles")}", style: bad })
  }

  row
}

fn length(way: Way) -> Text {
  match way {
    :here => "here"
    :no_way => "no way yet"
    :away(steps, _) => steps.with_noun("step", "steps")
  }
}
