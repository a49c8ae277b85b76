// Lays out the screen and its status line, and leaves each other part to a view of its own.
import extra/term_ui as ui
import ./advice_view
import ./app { App }
import ./apprentice { max_hearts }
import ./ending_view
import ./game { Game }
import ./help_view
import ./log_view
import ./map_view
import ./menu_view
import ./narration { cellar_names }
import ./notebook_view
import ./plan
import ./satchel_view
import ./styles { bad, faint, good, heading }

const min_columns = 80
const min_rows = 24
const satchel_rows = 7

pub fn show(edit app: App) {
  ui.row(height: :fill, style: styles.page, () => ui.with_size((columns, rows) => {
    if columns < min_columns or rows < min_rows {
      // The game takes no keys while it can't be seen.
      ui.text("The cellar needs a terminal of {min_columns} by {min_rows}. Ctrl-C quits.")
      return
    }

    ui.intercept_keys(event => {
      :key(key, :plain) = event else return false
      app.press(key)
      if app.mode is :done { ui.quit() }
      true
    })

    ui.column(height: :fill, padding: ((columns - min_columns) / 2, 0), () => screen(app))
  }))
}

fn screen(app: App) {
  status_line(app.game)
  match app.mode {
    :reading_notebook(scrolled) => notebook_view.page(app.game, scrolled)
    :reading_help => help_view.page()
    else => expedition(app)
  }

  help_view.key_line(app)
}

fn expedition(app: App) {
  ui.row(height: :fixed(plan.height + 2), gap: 1, () => {
    if app.game.ending is some(ending) { return ending_view.page(app.game, ending, app.seed) }
    ui.column(width: :fixed(plan.width), () => {
      if app.mode is :choosing(menu, selected) {
        menu_view.panel(app.game, menu, selected)
      } else {
        ui.canvas(height: :fixed(plan.height), (edit frame) => map_view.draw(edit frame, app.game))
      }

      advice_view.lines(app.game)
    })

    ui.column(width: :fill, () => {
      notebook_view.summary(app.game.lab.notebook)
      satchel_view.summary(app.game, satchel_rows)
    })
  })

  log_view.paragraphs(app.log)
}

fn status_line(game: Game) {
  her = game.apprentice
  ui.row(gap: 2, () => {
    ui.label("{game.depth + 1}/{game.cellars.size} {cellar_names[game.depth]}", style: heading)
    ui.spacer()
    if not her.effects.is_empty() {
      words = her.effects.map(effect => notebook_view.short_names(effect).1)
      ui.label("{words.join("+")} {her.turns_left}", style: good)
    }

    ui.label("hourglass ×{game.hourglass_left}", style: faint)
    ui.label("♥".repeat(her.hearts) + "·".repeat(max_hearts - her.hearts), style: bad)
  })
}
