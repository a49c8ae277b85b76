// What each key does, and what the screen needs to remember between keys.
import extra/tui { Key, Run }
import ./game { Action, Game }
import ./narration
import ./plan { Direction }

// No screen shows more than this.
const paragraphs_kept = 20

pub type Mode = exploring | confirming_quit | done

pub type App {
  pub readonly seed: u64,
  pub readonly game: Game,
  pub readonly mode: Mode = :exploring,
  pub readonly log: List<List<Run>> = [],
}

pub fn App.new(seed: u64) -> App {
  var app = App { seed, game: Game.new(seed) }
  app.write_log(narration.tell_news(app.game))
  app
}

table direction_of(key: Key) -> Direction? {
  :up or :char('k')    => :north
  :down or :char('j')  => :south
  :left or :char('h')  => :west
  :right or :char('l') => :east
  else                 => none
}

pub fn App.press(edit self, key: Key) {
  match @mode {
    :exploring => @explore(key)
    :confirming_quit => @mode = if key == :char('y') { :done } else { :exploring }
    :done => {}
  }
}

fn App.explore(edit self, key: Key) {
  if direction_of(key) is some(direction) { return @act(:walk(direction)) }
  match key {
    :char('.') => @act(:wait)
    :char('q') => @mode = :confirming_quit
    else => {}
  }
}

fn App.act(edit self, action: Action) {
  @mode = :exploring
  @game.act(action)
  @write_log(narration.tell_news(@game))
}

fn App.write_log(edit self, take paragraph: List<Run>) {
  if paragraph.all(run => run.text.is_blank()) { return }
  @log.push(paragraph)
  if @log.size > paragraphs_kept { _ = @log.remove(0) }
}
