// Fits the log into the rows that are left for it.
import extra/term_ui as ui
import extra/tui { Run }
import ./narration
import ./styles { faint }

// No trial takes more rows than this to tell.
const trial_rows = 2

// The newest paragraph is at the bottom, and the older ones are faded.
pub fn paragraphs(log: [List<Run>]) {
  ui.canvas((edit frame) => {
    var rows = List<List<Run>>()
    for index, paragraph in log {
      is_newest = index == log.size - 1
      runs = paragraph.map(run => if is_newest { run } else { Run { ..run, style: faint } })
      rows.append(wrap_within(runs, frame.columns, frame.rows))
    }

    for y, row in rows.last_items(frame.rows) { frame.put_row(0, y, row) }
  })
}

// A turn that's too long for the log loses its middle. It starts with the trial, which she has to
// see since the notebook goes by it, and ends with whether she fainted.
fn wrap_within(runs: [Run], columns: Size, room: Size) -> List<List<Run>> {
  rows = tui.wrap(runs, columns)
  if rows.size <= room { return rows }
  for start in 0..runs.size {
    ending = tui.wrap(narration.aside("…") + runs[start..], columns)
    if trial_rows + ending.size <= room { return rows.first_items(trial_rows) + ending }
  }

  rows
}
