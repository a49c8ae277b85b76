// Compares journeys with a slow model, which is written from the rules in README.md and NOTES.md
// and shares nothing with src/chart or src/journey.
import random { Rng }
import ./app { App }
import ./chart { Journey, Place, Way }
import ./game { Game }
import ./journey { chart_of }
import ./plan { Direction, Point }
import ./player

const compass = [Direction.north, Direction.south, Direction.west, Direction.east]

const menu_order: List<Place> = [
  :stairs,
  :wine,
  :barrier,
  :fixture(:cauldron),
  :fixture(:lantern),
  :fixture(:strongbox),
]

fn shows(game: Game, at: Point, place: Place) -> Bool {
  cellar = game.cellar
  cellar.explored.has(at) and match place {
    :stairs => cellar.plan.tile(at) == :stairs
    :wine => cellar.wine == at
    :barrier => cellar.plan.tile(at) is :chasm | :crack | :darkness
    :fixture(kind) => cellar.fixtures.get(at)?.kind == kind
  }
}

fn may_step(game: Game, journey: Journey, from: Point, to: Point, step: Int) -> Bool {
  (cellar, her) = (game.cellar, game.apprentice)
  if not cellar.explored.has(to) or cellar.fixtures.has(to) { return false }
  match cellar.plan.tile(to) {
    :wall => false
    :floor => true
    :stairs => journey == :go_to(:stairs) and cellar.wine is none
    barrier => her.effects.any(effect => barrier.needs == effect)
      and (shows(game, from, :barrier) or (journey != :explore and step <= her.turns_left))
  }
}

// Spreads out a step at a time, and carries along the first step that led to each square.
fn model_search(game: Game, journey: Journey, is_goal: fn(Point) -> Bool) -> Way {
  start = game.apprentice.at
  if is_goal(start) { return :here }

  var seen = Set.of([start]), front: List<(Point, Direction?)> = [(start, none)], step = 0
  while not front.is_empty() {
    step += 1
    var next = List<(Point, Direction?)>()
    for (from, first) in front {
      for direction in compass {
        to = from.toward(direction)
        if seen.has(to) or not may_step(game, journey, from, to, step) { continue }
        if is_goal(to) { return :away(step, first else direction) }
        seen.add(to)
        next.push((to, first else direction))
      }
    }

    front = next
  }

  :no_way
}

fn model_way(game: Game, journey: Journey) -> Way {
  cellar = game.cellar
  if journey is :go_to(place) {
    return model_search(game, journey, at => if place is :stairs | :wine {
      shows(game, at, place)
    } else {
      cellar.plan.tile(at) == :floor and compass.any(side => shows(game, at.toward(side), place))
    })
  }

  if shows(game, game.apprentice.at, :barrier) { return :no_way }
  way = model_search(game, journey, at => cellar.bottles.has(at) or cellar.wine == at)
  if way != :no_way { return way }
  model_search(game, journey, at => compass.any(side => not cellar.explored.has(at.toward(side))))
}

fn awake_in_sight(game: Game) -> List<Point> {
  awake = game.cellar.creatures.filter(creature => creature.stunned_turns == 0)
  sight = game.in_sight()
  awake.map(creature => creature.at).filter(at => sight.has(at))
}

// Types the journey a step at a time, and returns how many steps it took.
fn type_journey(edit app: App, journey: Journey) -> Int {
  (start, is_wary) = (app.game.turn, not awake_in_sight(app.game).is_empty())
  var way = model_way(app.game, journey)
  while way is :away(steps, direction) {
    (before, log) = (app.game, app.log)
    at = before.apprentice.at
    if awake_in_sight(before).any(creature => creature.steps_to(at) == 1) { break }
    if before.cellar.creatures.any(creature => creature.at == at.toward(direction)) { break }

    app.press(player.arrow(direction))
    expect app.game.turn == before.turn + 1
    if is_wary or app.log != log or not app.game.news.is_empty() or app.game.ending is not none {
      break
    }

    if not awake_in_sight(app.game).is_empty() { break }

    // This is why a journey ends.
    way = model_way(app.game, journey)
    expect app.game.cellar.explored.size > before.cellar.explored.size
      or (way is :away(left, _) and left == steps - 1)
      or (way == :here and steps == 1)
  }

  app.game.turn - start
}

// Checks the menu, and then makes one journey by its keys.
fn make_journey(edit app: App, edit rng: Rng) {
  before = app.game
  places = menu_order.filter(place => before.cellar.explored.any(at => shows(before, at, place)))
  chart = chart_of(before)
  expect chart.places() == places
  expect chart.bottle_count()
    == before.cellar.bottles.count((at, _) => before.cellar.explored.has(at))
  for place in places {
    expect chart.way(:go_to(place)) == model_way(before, :go_to(place))
  }

  index = rng.below(places.size + 2)
  journey: Journey = if places.get(index) is some(place) { :go_to(place) } else { :explore }
  var typist = copy app
  steps = type_journey(edit typist, journey)
  keys: Text = if journey is :explore { "o" } else { "g{index + 1}" }
  player.press(edit app, keys)

  player.expect_same_game(app.game, typist.game)
  expect app.mode == :playing and (steps == 0 or app.log == typist.log)

  // So `u` takes back just its last step.
  var regretful = copy app
  regretful.press(:char('u'))
  typist.press(:char('u'))
  player.expect_same_game(regretful.game, typist.game)
}

// The player's own moves get her into fights, barriers and deeper cellars between the journeys.
test "a journey does just what typing the model's steps does" (seed: u64) {
  var app = App.new(seed), rng = random.new(seed)
  for _ in 0..rng.below(2) * rng.below(700) {
    if app.game.ending is none { player.make_move(edit app) }
  }

  for _ in 0..12 {
    if app.game.ending is not none { break }
    make_journey(edit app, edit rng)
    for _ in 0..rng.below(2) * rng.below(40) {
      if app.game.ending is none { player.make_move(edit app) }
    }
  }
}

test "so does a journey from in or beside a barrier, or from beyond one" {
  var app = App.new(each(0, 1)), rng = random.new(0)
  while app.game.ending is none {
    if (app.game.apprentice.at.x - app.game.cellar.stairs.x).abs() <= 8 {
      var traveler = copy app
      make_journey(edit traveler, edit rng)
    }

    player.make_move(edit app)
  }
}
