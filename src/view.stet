// Lays out the screen.
import extra/term_ui as ui
import extra/tui { Run }
import ./advice { advise }
import ./app { App }
import ./apprentice { max_hearts }
import ./ending_view
import ./game { Game }
import ./help_view
import ./journey
import ./map_view
import ./narration { cellar_names, effect_list }
import ./notebook_view
import ./places_view
import ./plan
import ./satchel_view
import ./styles { bad, faint, good, heading, insight, plain }

const min_columns = 80
const min_rows = 24
const satchel_rows = 7

// No trial takes more rows than this to tell.
const trial_rows = 2

pub fn show(edit app: App) {
  ui.row(height: :fill, style: styles.page, () => ui.with_size((columns, rows) => {
    if columns < min_columns or rows < min_rows {
      // The game takes no keys while it can't be seen.
      ui.text("The cellar needs a terminal of {min_columns} by {min_rows}. Ctrl-C quits.")
      return
    }

    ui.intercept_keys(event => {
      :key(key, :plain) = event else return false
      app.press(key)
      if app.mode is :done { ui.quit() }
      true
    })

    ui.column(height: :fill, padding: ((columns - min_columns) / 2, 0), () => screen(app))
  }))
}

fn screen(app: App) {
  status_line(app.game)
  match app.mode {
    :reading_notebook(scrolled) => notebook_view.page(app.game, scrolled)
    :reading_help => help_view.page()
    else => expedition(app)
  }

  key_line(app)
}

fn expedition(app: App) {
  ui.row(height: :fixed(plan.height + 2), gap: 1, () => {
    if app.game.ending is some(ending) { return ending_view.page(app.game, ending, app.seed) }
    ui.column(width: :fixed(plan.width), () => {
      if app.mode is :choosing(menu, selected) {
        satchel_view.menu(app, menu, selected)
      } else if app.mode is :choosing_place(selected) {
        places_view.menu(journey.chart_of(app.game), selected)
      } else {
        ui.canvas(height: :fixed(plan.height), (edit frame) => map_view.draw(edit frame, app.game))
      }

      goal(app.game)
    })

    ui.column(width: :fill, () => {
      notebook_view.summary(app.game.lab.notebook)
      satchel_view.summary(app, satchel_rows)
    })
  })

  log(app)
}

fn status_line(game: Game) {
  her = game.apprentice
  ui.row(gap: 2, () => {
    ui.label("{game.depth + 1}/{game.cellars.size} {cellar_names[game.depth]}", style: heading)
    ui.spacer()
    if not her.effects.is_empty() {
      words = her.effects.map(effect => notebook_view.short_names(effect).1)
      ui.label("{words.join("+")} {her.turns_left}", style: good)
    }

    ui.label("hourglass ×{game.hourglass_left}", style: faint)
    ui.label("♥".repeat(her.hearts) + "·".repeat(max_hearts - her.hearts), style: bad)
  })
}

fn goal(game: Game) {
  ui.styled_text([
    Run { text: "The stairs need ", style: faint },
    Run { text: effect_list(game.cellar.needs), style: insight },
  ])

  match advise(game) {
    :explore => ui.label("Look for more bottles.", style: faint)
    :experiment => ui.label("Try your bottles to learn what's in them.", style: faint)
    :mix_to_learn => ui.label("Mix something new, and try that.", style: faint)
    :mix => ui.label("You have the ingredients. Now mix them.", style: good)
    :sip(potion, :ruled_out) => ui.label("Sip {potion.recipe()} when you're close.", style: good)
    :sip(potion, :possible) => ui.label("Sipping {potion.recipe()} may make you faint.", style: bad)
    :sip(potion, :certain) => ui.label("Sipping {potion.recipe()} will make you faint.", style: bad)
    :go => ui.label("The way is open!", style: good)
    :strongbox => ui.label("The strongbox may have what you need.", style: bad)
    :out_of(effect) => ui.label("You're out of {effect.name}. Press r to go back.", style: bad)
    :cannot_mix => ui.label("Nothing will mix. Press r to go back.", style: bad)
    :stuck => ui.label("You're stuck, with no sand. q gives up.", style: bad)
  }
}

// The newest paragraph is at the bottom, and the older ones are faded.
fn log(app: App) {
  ui.canvas((edit frame) => {
    var rows = List<List<Run>>()
    for index, paragraph in app.log {
      is_newest = index == app.log.size - 1
      runs = paragraph.map(run => if is_newest { run } else { Run { ..run, style: faint } })
      rows.append(wrap_within(runs, frame.columns, frame.rows))
    }

    for y, row in rows.last_items(frame.rows) { frame.put_row(0, y, row) }
  })
}

// A turn that's too long for the log loses its middle. It starts with the trial, which she has to
// see since the notebook goes by it, and ends with whether she fainted.
fn wrap_within(runs: [Run], columns: Size, room: Size) -> List<List<Run>> {
  rows = tui.wrap(runs, columns)
  if rows.size <= room { return rows }
  for start in 0..runs.size {
    ending = tui.wrap(narration.aside("…") + runs[start..], columns)
    if trial_rows + ending.size <= room { return rows.first_items(trial_rows) + ending }
  }

  rows
}

fn key_line(app: App) {
  match app.mode {
    :exploring if app.game.ending is not none => keys([("n", "notebook"), ("q", "quit")])
    // These fill the line, so there's room for only one space between them.
    :exploring | :done => keys(
      [
        ("o", "explore"),
        ("g", "go"),
        ("s", "sip"),
        ("t", "splash"),
        ("p", "pour"),
        ("m", "mix"),
        ("n", "notebook"),
        ("r", "hourglass"),
        ("?", "help"),
        ("q", "quit"),
      ],
      gap: " ",
    )
    :choosing(_, _) | :choosing_place(_) =>
      keys([("↑↓", "select"), ("Enter or 1-9", "choose"), ("Esc", "go back")])
    :reading_notebook(_) => keys([("↑↓", "scroll"), ("Esc", "go back")])
    :reading_help => keys([("any key", "go back")])
    :confirming_hourglass =>
      keys([("y", "start this cellar again, keeping the notebook"), ("n", "keep going")])
    :confirming_quit => keys([("y", "abandon the expedition"), ("n", "keep going")])
  }
}

fn keys(hints: [(Str, Str)], gap: Str = "  ") {
  ui.styled_text(
    hints.flat_map(((key, meaning)) => [
      Run { text: key, style: heading },
      Run { text: " {meaning}{gap}", style: faint },
    ]),
    wraps: false,
  )
}
