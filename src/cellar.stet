// One level of the dungeon, and everything that's in it.
import random { Rng }
import ./law { Effect }
import ./layout { dig }
import ./plan { Plan, Point, Tile }
import ./puzzle { Puzzle }
import ./satchel { Bottle }

pub data Cellar {
  plan: Plan,
  needs: List<Effect>,
  entrance: Point,
  stairs: Point,
  bottles: Map<Point, Bottle> = Map(),
  explored: Set<Point> = Set(),
}

pub fn Cellar.generate(edit rng: Rng, puzzle: Puzzle) -> Cellar {
  layout = dig(edit rng, puzzle.needs.map(effect => barrier_for(effect)))
  rooms = layout.rooms
  entrance = rooms[0].inner_points()[0]
  var cellar = Cellar { plan: layout.plan, needs: puzzle.needs, entrance, stairs: layout.stairs }

  // The last bottle is a spare. It goes in the first room, and the others get a room each.
  var shelves = rng.sample(rooms[1..], puzzle.bottles.size - 1)
  shelves.push(rooms[0])
  for index, bottle in puzzle.bottles {
    at = cellar.draw_free_point(edit rng, shelves[index].points())
    cellar.bottles[at] = bottle
  }

  cellar
}

pub fn barrier_for(effect: Effect) -> Tile {
  Tile.all.first_where(tile => tile.needs == effect) else panic("no barrier needs {effect.name}")
}

fn Cellar.draw_free_point(self, edit rng: Rng, points: [Point]) -> Point {
  free = points.filter(point => point != @entrance and not @bottles.has(point))
  rng.choice(free) else panic("a room has more squares than things")
}
