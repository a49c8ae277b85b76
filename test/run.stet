// Types into the built program, PROGRAM, on a terminal of its own, and checks what it draws.
// It finds the first bottle, sips it, reads the notebook, goes to the cauldron, waits a turn and
// takes that back, gives up and quits.
import exec
import net
import settings
import tasks
import extra/tui

// Plays the program's output on `screen`, which is a terminal emulator, until that shows `text`.
fn wait_for(terminal: net.Conn, edit screen: tui.Pane, text: Str) {
  while not screen.frame(0).text().contains(text) {
    output = tasks.limit_waits(10s, () => terminal.next()) catch _ { none }
    _ = screen.push(output else panic("it didn't show {text}, but {screen.frame(0).text()}"))
  }
}

fn main() {
  program = settings.program("PROGRAM") else panic("PROGRAM isn't set")
  options = exec.Start {
    input: :terminal,
    output: :terminal,
    rows: 24,
    columns: 80,
    input_permit: exec.any_input(),
  }

  :started(child) = exec.start("{program} 1", options) else panic("it didn't start")
  terminal = Exec.stream(child, :input) else panic("it has no terminal")
  var screen = tui.Pane.new(80, 24, 0)
  wait_for(terminal, edit screen, "The Root Cellar")
  terminal.add("jjlll".bytes)
  wait_for(terminal, edit screen, "smells of lemon and anise")
  terminal.add("s\r".bytes)
  wait_for(terminal, edit screen, "heaviness or frost")
  terminal.add("g".bytes)
  wait_for(terminal, edit screen, "cauldron  3 steps")
  terminal.add("1.u".bytes)
  wait_for(terminal, edit screen, "You take that back.")
  terminal.add("q".bytes)
  wait_for(terminal, edit screen, "abandon the expedition")
  terminal.add("y".bytes)
  wait_for(terminal, edit screen, "Expedition 1 took 9 turns and 1 trial.")
  terminal.add("q".bytes)

  // Read to the end, since it can't end while the terminal's buffer is full.
  while tasks.limit_waits(10s, () => terminal.next()) is not none {}
  if not exec.wait_for_end(child) is :exited(0) { panic("it didn't end cleanly") }
}
