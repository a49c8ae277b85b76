// A player for the tests, who does everything by pressing keys.
import extra/tui { Key }
import ./app { App }
import ./plan { Direction, Point, distances }

table arrow(direction: Direction) -> Key {
  :north => :up
  :south => :down
  :west  => :left
  :east  => :right
}

// Takes one step of the shortest way, or swats what's standing there.
pub fn step_toward(edit app: App, goal: Point) {
  (cellar, her) = (app.game.cellar, app.game.apprentice)
  steps = distances(
    goal,
    point => cellar.plan.tile(point).admits(her.effects) and not cellar.fixtures.has(point),
  )
  left = steps.get(her.at) else panic("there's no way there")
  direction = Direction.all.first_where(way => steps.get(her.at.toward(way)) == left - 1)
    else panic("she's there already")
  app.press(arrow(direction))
}

pub fn walk_to(edit app: App, goal: Point) {
  while app.game.apprentice.at != goal {
    if app.game.ending is not none { panic("the expedition ended on the way") }
    step_toward(edit app, goal)
  }
}

pub fn collect_bottles(edit app: App) {
  for at in app.game.cellar.bottles.keys() { walk_to(edit app, at) }
}
