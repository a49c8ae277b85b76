// What each key does, and what the screen needs to remember between keys.
import extra/tui { Key, Run }
import ./action { Action }
import ./chart { Journey }
import ./game { Game }
import ./journey { travel }
import ./menu { Choice, Menu, choices, why_not_open }
import ./narration
import ./plan { Direction }

// No screen shows more than this.
const paragraphs_kept = 20

pub type Mode =
  | playing
  | choosing(Menu, selected: Size)
  | reading_notebook(scrolled: Size)
  | reading_help
  | confirming_hourglass
  | confirming_quit
  | done

pub type App {
  pub readonly seed: u64,
  pub readonly game: Game,
  pub readonly mode: Mode = :playing,
  pub readonly log: List<List<Run>> = [],
  logged_turn: Size = 0,
}
  // No key swaps the game for one with another law, or takes anything out of the notebook.
  claim every method { @game.lab.law == old @game.lab.law }
  claim every method {
    (old @game.lab.notebook.observations).is_prefix_of(@game.lab.notebook.observations)
  }
  // The last page shows the true law, so no key takes up an expedition that has ended.
  claim every method {
    if old @game.ending is not none { @game.ending == old @game.ending }
  }

pub fn App.new(seed: u64) -> App {
  var app = App { seed, game: Game.new(seed) }
  app.add_to_log_if_new(narration.tell_news(app.game))
  app
}

table direction_of(key: Key) -> Direction? {
  :up or :char('k')    => :north
  :down or :char('j')  => :south
  :left or :char('h')  => :west
  :right or :char('l') => :east
  else                 => none
}

pub fn App.press(edit self, key: Key) {
  match @mode {
    :playing if @game.ending is not none => @linger(key)
    :playing => @play(key)
    :choosing(menu, selected) => @choose(menu, selected, key)
    :reading_notebook(scrolled) => @read_notebook(scrolled, key)
    :reading_help => @mode = :playing
    :confirming_hourglass => if key == :char('y') {
      @act(:turn_hourglass)
    } else {
      @mode = :playing
    }
    :confirming_quit => {
      if key == :char('y') { @game.give_up() }
      @mode = :playing
    }
    :done => {}
  }
}

fn App.play(edit self, key: Key) {
  if direction_of(key) is some(direction) { return @act(:walk(direction)) }
  match key {
    :char('.') => @act(:wait)
    :char('u') => @take_back()
    :char('o') => @set_out(:explore)
    :char('g') => @open(:places)
    :char('i') => @open(:bottles(:browse))
    :char('s') => @open(:bottles(:sip))
    :char('t') => @open(:bottles(:splash))
    :char('p') => @open(:bottles(:pour))
    :char('m') => @open(:bottles(:mix_first))
    :char('n') => @mode = :reading_notebook(0)
    :char('?') => @mode = :reading_help
    :char('r') => @offer_hourglass()
    :char('q') => @mode = :confirming_quit
    else => {}
  }
}

// She isn't asked to confirm what the game would refuse.
fn App.offer_hourglass(edit self) {
  if @game.refusal(:turn_hourglass) is some(reason) { return @refuse(narration.excuse(reason)) }
  @mode = :confirming_hourglass
}

// Once the expedition is over, all that's left is to read the notebook and leave.
fn App.linger(edit self, key: Key) {
  match key {
    :char('n') => @mode = :reading_notebook(0)
    :char('q') => @mode = :done
    else => {}
  }
}

fn App.read_notebook(edit self, scrolled: Size, key: Key) {
  match direction_of(key) {
    some(:north) => if scrolled > 0 { @mode = :reading_notebook(scrolled - 1) }
    some(:south) => if scrolled + 1 < @game.trials.size { @mode = :reading_notebook(scrolled + 1) }
    else => @mode = :playing
  }
}

fn App.open(edit self, menu: Menu) {
  if why_not_open(@game, menu) is some(reason) {
    return @refuse(narration.explain_obstacle(reason))
  }

  @mode = :choosing(menu, 0)
}

fn App.choose(edit self, menu: Menu, selected: Size, key: Key) {
  lines = choices(@game, menu)
  match key {
    :up | :char('k') => @mode = :choosing(menu, (selected - 1).floor_mod(lines.size))
    :down | :char('j') => @mode = :choosing(menu, (selected + 1) % lines.size)
    :enter => @pick(lines[selected])
    :char(char) if char.to_digit(10) is some(number) and 1 <= number <= lines.size =>
      @pick(lines[number - 1])
    :escape | :char('q') => @mode = :playing
    else => {}
  }
}

fn App.pick(edit self, choice: Choice) {
  match choice {
    :close => @mode = :playing
    :open(menu) => @open(menu)
    :act(action) => @act(action)
    :set_out(journey) => @set_out(journey)
  }
}

fn App.set_out(edit self, journey: Journey) {
  @mode = :playing
  _ = travel(edit @game, journey) catch reason { return @refuse(narration.explain_halt(reason)) }

  @add_to_log_if_new(narration.tell_news(@game))
}

fn App.act(edit self, action: Action) {
  @mode = :playing
  @game.act(action)
  @add_to_log_if_new(narration.tell_news(@game))
}

fn App.take_back(edit self) {
  @game.take_back()
  paragraph = narration.tell_news(@game)

  // A second slip from the same turn would look like a repeat, but it's news.
  if @game.news.has(:took_back) { @add_to_log(paragraph) } else { @add_to_log_if_new(paragraph) }
}

fn App.refuse(edit self, reason: Str) { @add_to_log_if_new(narration.aside(reason)) }

// Leaves out a paragraph that's blank, or that repeats the last one within a turn, as a refusal
// does when she tries again.
fn App.add_to_log_if_new(edit self, take paragraph: List<Run>) {
  is_repeat = @game.turn == @logged_turn and @log.last() == paragraph
  if is_repeat or paragraph.all(run => run.text.is_blank()) { return }
  @add_to_log(paragraph)
}

fn App.add_to_log(edit self, take paragraph: List<Run>) {
  @logged_turn = @game.turn
  @log.push(paragraph)
  if @log.size > paragraphs_kept { _ = @log.remove(0) }
}
