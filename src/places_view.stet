// The menu of places that she can go to, which is shown in place of the map.
import extra/term_ui as ui
import extra/tui { Run }
import ./chart { Chart, Place, Way }
import ./narration { place_name }
import ./satchel_view { marker }
import ./styles { bad, faint, heading, plain }

pub fn menu(chart: Chart, selected: Size) {
  ui.panel("Go where?", height: :fill, border_style: heading, () => {
    for index, place in chart.places() {
      ui.styled_text([marker(index, selected)] + place_row(chart, place), wraps: false)
    }
  })
}

fn place_row(chart: Chart, place: Place) -> List<Run> {
  way = chart.way(:go_to(place))
  var row: List<Run> = [
    Run { text: place_name(place).pad_end(10), style: plain },
    Run { text: length(way).pad_end(12), style: if way is :away(_, _) { plain } else { faint } },
  ]

  bottles = chart.bottle_count()
  if place is :stairs and bottles > 0 {
    row.push(Run { text: "leaves {bottles.with_noun("bottle", "bottles")}", style: bad })
  }

  row
}

fn length(way: Way) -> Text {
  match way {
    :here => "here"
    :no_way => "no way yet"
    :away(steps, _) => steps.with_noun("step", "steps")
  }
}
