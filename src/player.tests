// A player for the tests, who does everything by pressing keys.
import extra/tui { Key }
import ./app { App }
import ./plan { Direction, Point, distances }

table arrow(direction: Direction) -> Key {
  :north => :up
  :south => :down
  :west  => :left
  :east  => :right
}

// Takes the shortest way, and stops early if there's none or she leaves the cellar.
pub fn walk_to(edit app: App, goal: Point) {
  depth = app.game.depth
  while app.game.apprentice.at != goal and app.game.depth == depth and app.game.ending is none {
    (cellar, her) = (app.game.cellar, app.game.apprentice)
    steps = distances(
      goal,
      point => cellar.plan.tile(point).admits(her.effects) and not cellar.fixtures.has(point),
    )
    left = steps.get(her.at) else return
    direction =
      Direction.all.first_where(way => steps.get(her.at.toward(way)) == left - 1) else return
    app.press(arrow(direction))
  }
}

pub fn collect_bottles(edit app: App) {
  for at in app.game.cellar.bottles.keys() { walk_to(edit app, at) }
}
