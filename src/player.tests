// A player for the tests, who does everything by pressing keys.
import extra/tui { Key }
import ./advice { advise }
import ./app { App }
import ./cellar { steps_from }
import ./event { Subject }
import ./game { Game }
import ./menu { potions_for }
import ./plan { Direction, Point, distances }
import ./potion { Pairing, Potion, mix }

pub table arrow(direction: Direction) -> Key {
  :north => :up
  :south => :down
  :west  => :left
  :east  => :right
}

table key_for(char: Char) -> Key {
  '\r'   => :enter
  '\x1b' => :escape
  else   => :char(char)
}

// Presses a key for each character, and draws no screen.
pub fn press(edit app: App, keys: Str) {
  for char in keys.chars { app.press(key_for(char)) }
}

// How far it is to the goal from each square, for as long as her effects last.
pub fn distances_to(game: Game, goal: Point) -> Map<Point, Int> {
  steps_from(game.cellar, goal, game.apprentice.effects)
}

// The first step of her shortest way, which is a swat if a creature is standing there.
pub fn direction_to(game: Game, goal: Point) -> Direction {
  (steps, at) = (distances_to(game, goal), game.apprentice.at)
  left = steps.get(at) else panic("there's no way to {goal}")
  Direction.all.first_where(way => steps.get(at.toward(way)) == left - 1)
    else panic("she's there already")
}

pub fn step_toward(edit app: App, goal: Point) { app.press(arrow(direction_to(app.game, goal))) }

pub fn walk_to(edit app: App, goal: Point) {
  while app.game.apprentice.at != goal {
    if app.game.ending is not none { panic("the expedition ended on the way") }
    step_toward(edit app, goal)
  }
}

pub fn collect_bottles(edit app: App) {
  for at in app.game.cellar.bottles.keys() { walk_to(edit app, at) }
}

// Picks up the cellar's bottles, and stands where she can pour them away.
pub fn gather_by_strongbox(edit app: App) {
  collect_bottles(edit app)
  cellar = app.game.cellar
  box = cellar.fixtures.keys().first_where(at => cellar.fixtures[at].kind == :strongbox)
    else panic("no strongbox")
  walk_to(edit app, box.toward(:west))
}

// The closest to the stairs that she can get on foot.
pub fn brink(game: Game) -> Point {
  (cellar, her) = (game.cellar, game.apprentice)
  on_foot = distances(her.at, point => cellar.is_walkable(point))
  on_foot.keys().min_by(point => point.steps_to(cellar.stairs)) else her.at
}

// Makes one sensible move. She knows her way around, but all that she knows of the potions comes
// from the notebook.
pub fn make_move(edit app: App) {
  game = app.game
  (cellar, her) = (game.cellar, game.apprentice)
  threat = cellar.creatures.first_where(
    creature => creature.at.steps_to(her.at) == 1 and creature.stunned_turns == 0
  )
  if threat is some(creature) {
    if weapon_against(game, :creature(creature.species)) is some(potion) {
      return use(edit app, 't', [potion])
    }

    if not her.is_under(:shrinking) { return step_toward(edit app, creature.at) }
  }

  advice = advise(game)
  if advice is :go { return step_toward(edit app, cellar.wine else cellar.stairs) }
  if cellar.plan.tile(her.at).is_barrier() { return step_toward(edit app, cellar.entrance) }
  on_foot = distances(her.at, point => cellar.is_walkable(point))
  if on_foot.keys().first_where(point => cellar.bottles.has(point)) is some(bottle) {
    return step_toward(edit app, bottle)
  }

  match advice {
    :sip(potion, _) if her.at == brink(game) => use(edit app, 's', [potion])
    :sip(_, _) => step_toward(edit app, brink(game))
    :mix_to_learn if most_telling_mix(game) is some(potions) => use(edit app, 'm', potions)
    :mix if most_useful_mix(game) is some(potions) => use(edit app, 'm', potions)
    :experiment if most_mysterious(game) is some(potion) => use(edit app, 's', [potion])
    else => press(edit app, "ry")
  }
}

// Opens a menu, and picks each of these potions in turn.
fn use(edit app: App, command: Char, potions: [Potion]) {
  app.press(:char(command))
  for potion in potions {
    :choosing(:bottles(purpose), _) = app.mode else panic("{command} didn't open a menu")
    position = potions_for(app.game, purpose).find(potion) else panic("{potion} isn't on the menu")
    for _ in 0..position { app.press(:down) }
    app.press(:enter)
  }
}

// Counts the needed effects that a potion is known to hold, whether or not they're canceled.
fn needs_in(game: Game, potion: Potion) -> Int {
  game.cellar.needs.count(effect => {
    [potion.first, potion.second].any(
      ingredient => game.lab.notebook.known_effect(ingredient) == effect
    )
  })
}

fn weapon_against(game: Game, subject: Subject) -> Potion? {
  game.satchel.potions().first_where(potion => {
    needs_in(game, potion) == 0 and game.lab.notebook.forecast(potion, :certain)
      .any(effect => { effect != :growth and subject.watched().has(effect.changes) })
  })
}

fn most_mysterious(game: Game) -> Potion? {
  game.satchel.potions()
    .filter(potion => not game.lab.notebook.forecast(potion, :possible).is_empty())
    .max_by(potion => game.satchel.doses_of(potion))
}

// Lists each mix that she can make, as the two potions that go in and one that comes out.
fn mixes(game: Game) -> List<List<Potion>> {
  var found = List<List<Potion>>()
  for a in game.satchel.potions() {
    for b in game.satchel.potions().filter(potion => potion.can_mix_with(a)) {
      for pairing in Pairing.all {
        (first, second) = mix(a, b, pairing)
        found.extend([[a, b, first], [a, b, second]])
      }
    }
  }

  found
}

// Makes what's needed if she can, or else a step toward it.
fn most_useful_mix(game: Game) -> List<Potion>? {
  mixes(game).max_by(potions => {
    game.cellar.needs.count(effect => game.lab.notebook.forecast(potions[2], :certain).has(effect))
  })
}

fn most_telling_mix(game: Game) -> List<Potion>? {
  mixes(game).max_by(potions => {
    game.cellar.needs.count(effect => game.lab.notebook.forecast(potions[2], :possible).has(effect))
  })
}

// A Game has no `==`, because of its dice. Those show in what the creatures do on the next turn.
pub fn expect_same_game(a: Game, b: Game) {
  expect (a.turn, a.depth, a.ending, a.hourglass_left)
    == (b.turn, b.depth, b.ending, b.hourglass_left)
  expect a.apprentice == b.apprentice and a.satchel == b.satchel and a.cellar == b.cellar
  expect a.trials == b.trials and a.news == b.news

  var later_a = copy a, later_b = copy b
  later_a.act(:wait)
  later_b.act(:wait)
  expect later_a.cellar.creatures == later_b.cellar.creatures
}
