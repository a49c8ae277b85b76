// Types keys into the view, which a Session runs with no terminal, and reads the screen back.
import extra/term_ui as ui
import extra/tui { Frame, Run }
import ./app { App }
import ./event { Subject }
import ./law { Effect }
import ./plan
import ./player
import ./reader
import ./view

// Where things are on a screen of 80 by 24.
pub const map_row = 1
pub const advice_row = 17
const log_row = 18
pub const key_row = 23

// These really play the keys.

fn frame_after(edit app: App, keys: Str, size: (Int, Int) = (80, 24)) -> Frame {
  var session = ui.Session.new(size)
  session.send_keys(keys, uses_alt: false)
  session.render((edit provider) => with ui.View = edit provider { view.show(edit app) })
}

pub fn screen_after(edit app: App, keys: Str, size: (Int, Int) = (80, 24)) -> Text {
  frame_after(edit app, keys, size).text()
}

pub fn app_after(keys: Str, expedition: u64 = 1) -> App {
  var app = App.new(expedition)
  _ = screen_after(edit app, keys)
  app
}

// The screen after these keys are the first of expedition 1.
pub fn screen_from_start(keys: Str, size: (Int, Int) = (80, 24)) -> Text {
  var app = App.new(1)
  screen_after(edit app, keys, size)
}

// Expects the keys to give this reason, leave no menu open and change nothing in the game.
pub fn expect_refusal(edit app: App, keys: Str, reason: Str) {
  before = app.game
  expect screen_after(edit app, keys).contains(reason) and app.mode == :playing
  player.expect_same_game(app.game, before)
}

// The rest only look, and try any keys on a copy.

pub fn styled_rows(take app: App) -> List<List<Run>> { frame_after(edit app, "").runs() }

pub fn lines_after(take app: App, keys: Str) -> List<Text> {
  screen_after(edit app, keys).lines().map(line => "{line}")
}

// The lines inside the panel that's open, which is a menu or the last page.
pub fn menu_after(app: App, keys: Str) -> List<Text> {
  lines_after(app, keys).filter_map(line => "{try line.split_text("│").get(1)}")
}

pub fn bottle_rows_after(app: App, keys: Str) -> List<Text> {
  menu_after(app, keys).filter(line => line.contains("×"))
}

// The bottles that `i` lists, as in "lemon+anise ×2".
pub fn satchel_listed(app: App) -> List<Text> {
  bottle_rows_after(app, "i")
    .map(row => row.words().filter(word => word.contains("+") or word.contains("×"))[..2].join(" "))
}

// The lines of the menu of places, without their numbers and padding.
pub fn places_listed(app: App) -> List<Text> {
  menu_after(app, "g")
    .filter(line => not line.is_blank())
    .map(line => line.words().list()[1..].filter(word => word != ">").join(" "))
}

pub fn words_beside_map(line: Str) -> List<Text> {
  line.char_list()[plan.width..].map(char => "{char}").join("").words().map(word => "{word}")
}

pub fn above_log(app: App) -> List<Text> { copy lines_after(app, "")[..log_row] }

// What the log shows, as one line.
pub fn log_after(app: App, keys: Str) -> Text {
  lines_after(app, keys)[log_row..key_row].map(line => line.trim()).join(" ")
}

// Returns what the log shows, from the start of its last trial.
pub fn last_trial_in_log(app: App) -> Text {
  text = log_after(app, "")
  start = ["You sip ", "You splash ", "You pour "]
      .filter_map(opening => {
        if text.contains(opening) {
          text.size - (try text.split_text(opening).last()).size - opening.size
        } else {
          none
        }
      })
      .max()
    else panic("the log shows no trial: {text}")
  "{text[start..]}"
}

// Picks a bottle from the menu that `command` opens. The log has to tell of that bottle on the
// `target`, and show what the menu said that it would.
pub fn expect_menu_keeps_its_word(app: App, command: Str, number: Int, target: Subject) {
  inside = menu_after(app, command)
  potion = reader.potion_in(inside[number - 1])
  var after = copy app
  _ = screen_after(edit after, "{command}{number}")

  (subject, observation) = reader.read_log(last_trial_in_log(after))
  expect after.game.lab.notebook.observations == app.game.lab.notebook.observations + [observation]
  expect observation.potion == potion and subject == target
  if subject is not :apprentice {
    promise =
      inside.map(line => line.trim()).join(" ").cut_text("will show.").0.cut_text(" On ").1 else ""
    expect reader.subject_in(promise).0 == subject
    expect reader.effects_in(promise)
      == Effect.all.filter(effect => observation.watched.has(effect.changes))
  }
}
