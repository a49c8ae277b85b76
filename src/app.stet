// What each key does, and what the screen needs to remember between keys.
import extra/tui { Key, Run }
import ./action { Action }
import ./chart { Journey }
import ./game { Game }
import ./journey { chart_of, travel }
import ./narration
import ./plan { Direction }
import ./potion { Pairing, Potion, mix }

// No screen shows more than this.
const paragraphs_kept = 20

// A list of bottles to choose from, named for what the choice is for.
pub type Menu =
  | satchel
  | sip
  | splash
  | pour
  | mix_first
  | mix_second(Potion)
  | mix_result(Potion, Potion)

pub type Mode =
  | playing
  | choosing(Menu, selected: Size)
  | choosing_place(selected: Size)
  | reading_notebook(scrolled: Size)
  | reading_help
  | confirming_hourglass
  | confirming_quit
  | done

pub type App {
  pub readonly seed: u64,
  pub readonly game: Game,
  pub readonly mode: Mode = :playing,
  pub readonly log: List<List<Run>> = [],
  logged_turn: Size = 0,
}
  // No key swaps the game for one with another law, or takes anything out of the notebook.
  claim every method { @game.lab.law == old @game.lab.law }
  claim every method {
    (old @game.lab.notebook.observations).is_prefix_of(@game.lab.notebook.observations)
  }
  // The last page shows the true law, so no key takes up an expedition that has ended.
  claim every method {
    if old @game.ending is not none { @game.ending == old @game.ending }
  }

pub fn App.new(seed: u64) -> App {
  var app = App { seed, game: Game.new(seed) }
  app.add_to_log_if_new(narration.tell_news(app.game))
  app
}

table direction_of(key: Key) -> Direction? {
  :up or :char('k')    => :north
  :down or :char('j')  => :south
  :left or :char('h')  => :west
  :right or :char('l') => :east
  else                 => none
}

pub fn App.press(edit self, key: Key) {
  match @mode {
    :playing if @game.ending is not none => @linger(key)
    :playing => @play(key)
    :choosing(menu, selected) => @choose(menu, selected, key)
    :choosing_place(selected) => @choose_place(selected, key)
    :reading_notebook(scrolled) => @read_notebook(scrolled, key)
    :reading_help => @mode = :playing
    :confirming_hourglass => if key == :char('y') {
      @act(:turn_hourglass)
    } else {
      @mode = :playing
    }
    :confirming_quit => {
      if key == :char('y') { @game.give_up() }
      @mode = :playing
    }
    :done => {}
  }
}

fn App.play(edit self, key: Key) {
  if direction_of(key) is some(direction) { return @act(:walk(direction)) }
  match key {
    :char('.') => @act(:wait)
    :char('u') => @take_back()
    :char('o') => @set_out(:explore)
    :char('g') => @open_places()
    :char('i') => @open(:satchel)
    :char('s') => @open(:sip)
    :char('t') => @open(:splash)
    :char('p') => @open(:pour)
    :char('m') => @open(:mix_first)
    :char('n') => @mode = :reading_notebook(0)
    :char('?') => @mode = :reading_help
    :char('r') => @offer_hourglass()
    :char('q') => @mode = :confirming_quit
    else => {}
  }
}

// She isn't asked to confirm what the game would refuse.
fn App.offer_hourglass(edit self) {
  if @game.refusal(:turn_hourglass) is some(reason) { return @refuse(narration.excuse(reason)) }
  @mode = :confirming_hourglass
}

// Once the expedition is over, all that's left is to read the notebook and leave.
fn App.linger(edit self, key: Key) {
  match key {
    :char('n') => @mode = :reading_notebook(0)
    :char('q') => @mode = :done
    else => {}
  }
}

fn App.read_notebook(edit self, scrolled: Size, key: Key) {
  match direction_of(key) {
    some(:north) => if scrolled > 0 { @mode = :reading_notebook(scrolled - 1) }
    some(:south) => if scrolled + 1 < @game.trials.size { @mode = :reading_notebook(scrolled + 1) }
    else => @mode = :playing
  }
}

// The newest bottle comes first.
pub fn App.choices(self, menu: Menu) -> List<Potion> {
  carried = @game.satchel.potions().reversed()
  match menu {
    :satchel | :sip | :splash | :pour => carried
    :mix_first => carried.filter(first => carried.any(second => first.can_mix_with(second)))
    :mix_second(first) => carried.filter(second => first.can_mix_with(second))
    :mix_result(a, b) =>
      Pairing.all.flat_map(pairing => [mix(a, b, pairing).0, mix(a, b, pairing).1])
  }
}

// Returns how to mix two potions so as to get the `wanted` one, and what the rest becomes.
pub fn way_to_make(wanted: Potion, a: Potion, b: Potion) -> (Pairing, Potion) {
  for pairing in Pairing.all {
    (first, second) = mix(a, b, pairing)
    if first == wanted { return (pairing, second) }
    if second == wanted { return (pairing, first) }
  }

  panic("the menu lists only what these two can make")
}

fn App.open(edit self, menu: Menu) {
  if @why_not_open(menu) is some(reason) { return @refuse(reason) }
  @mode = :choosing(menu, 0)
}

fn App.why_not_open(self, menu: Menu) -> Text? {
  any_potion = @choices(:satchel).first() else return "Your satchel is empty."
  if @choices(menu).is_empty() {
    return "To mix, you need two bottles with no ingredient in common."
  }

  narration.excuse(try @game.refusal(try action_for(menu, any_potion)))
}

// Returns the action that a choice from this menu leads to, if it's a way to try a potion.
fn action_for(menu: Menu, potion: Potion) -> Action? {
  match menu {
    :sip => :sip(potion)
    :splash => :splash(potion)
    :pour => :pour(potion)
    :satchel | :mix_first | :mix_second(_) | :mix_result(_, _) => none
  }
}

type MenuMove = select(Size) | pick(Size) | close

// What a key does in any menu of `count` lines.
fn menu_move(key: Key, selected: Size, count: Size) -> MenuMove? {
  match key {
    :up | :char('k') => :select((selected - 1).floor_mod(count))
    :down | :char('j') => :select((selected + 1) % count)
    :enter => :pick(selected)
    :escape | :char('q') => :close
    :char(char) if char.to_digit(10) is some(number) and 1 <= number <= count => :pick(number - 1)
    else => none
  }
}

fn App.choose(edit self, menu: Menu, selected: Size, key: Key) {
  move = menu_move(key, selected, @choices(menu).size) else return
  match move {
    :select(index) => @mode = :choosing(menu, index)
    :pick(index) => @pick(menu, index)
    :close => @mode = :playing
  }
}

fn App.pick(edit self, menu: Menu, index: Size) {
  potion = @choices(menu)[index]
  match menu {
    :satchel => @mode = :playing
    :sip => @act(:sip(potion))
    :splash => @act(:splash(potion))
    :pour => @act(:pour(potion))
    :mix_first => @open(:mix_second(potion))
    :mix_second(first) => @open(:mix_result(first, potion))
    :mix_result(a, b) => @act(:mix(a, b, way_to_make(potion, a, b).0))
  }
}

fn App.open_places(edit self) {
  if chart_of(@game).places().is_empty() {
    return @refuse("There's no place on your map to go to yet.")
  }

  @mode = :choosing_place(0)
}

fn App.choose_place(edit self, selected: Size, key: Key) {
  places = chart_of(@game).places()
  move = menu_move(key, selected, places.size) else return
  match move {
    :select(index) => @mode = :choosing_place(index)
    :pick(index) => @set_out(:go_to(places[index]))
    :close => @mode = :playing
  }
}

fn App.set_out(edit self, journey: Journey) {
  @mode = :playing
  _ = travel(edit @game, journey) catch reason { return @refuse(narration.explain_halt(reason)) }

  @add_to_log_if_new(narration.tell_news(@game))
}

fn App.act(edit self, action: Action) {
  @mode = :playing
  @game.act(action)
  @add_to_log_if_new(narration.tell_news(@game))
}

fn App.take_back(edit self) {
  @game.take_back()
  paragraph = narration.tell_news(@game)

  // A second slip from the same turn would look like a repeat, but it's news.
  if @game.news.has(:took_back) { @add_to_log(paragraph) } else { @add_to_log_if_new(paragraph) }
}

fn App.refuse(edit self, reason: Str) { @add_to_log_if_new(narration.aside(reason)) }

// Leaves out a paragraph that's blank, or that repeats the last one within a turn, as a refusal
// does when she tries again.
fn App.add_to_log_if_new(edit self, take paragraph: List<Run>) {
  is_repeat = @game.turn == @logged_turn and @log.last() == paragraph
  if is_repeat or paragraph.all(run => run.text.is_blank()) { return }
  @add_to_log(paragraph)
}

fn App.add_to_log(edit self, take paragraph: List<Run>) {
  @logged_turn = @game.turn
  @log.push(paragraph)
  if @log.size > paragraphs_kept { _ = @log.remove(0) }
}
