// One level of the dungeon, and everything that's in it.
import random { Rng }
import ./creature { Creature, Species }
import ./fixture { Fixture, FixtureKind }
import ./law { Effect, Law }
import ./layout { dig }
import ./plan { Plan, Point, Tile, all_points, distances }
import ./puzzle { Puzzle, draw_puzzles }
import ./satchel { Bottle }

const prize_doses = 2
const creature_counts = [2, 3, 4, 4, 5]

pub data Cellar {
  plan: Plan,
  needs: List<Effect>,
  entrance: Point,
  stairs: Point,
  bottles: Map<Point, Bottle> = Map(),
  fixtures: Map<Point, Fixture> = Map(),
  creatures: List<Creature> = [],
  wine: Point? = none,
  explored: Set<Point> = Set(),
}

// Returns an expedition's cellars, from the top one to the one with the wine.
pub fn draw_cellars(edit rng: Rng, law: Law) -> List<Cellar> {
  puzzles = draw_puzzles(edit rng, law)
  var cellars =
    List.filled_by(puzzles.size, depth => Cellar.generate(edit rng, puzzles[depth], depth))
  cellars[cellars.size - 1].lay_down_wine(edit rng)
  cellars
}

fn Cellar.generate(edit rng: Rng, puzzle: Puzzle, depth: Size) -> Cellar {
  layout = dig(edit rng, puzzle.needs.map(effect => barrier_for(effect)))
  rooms = layout.rooms
  entrance = rooms[0].inner_points()[0]
  var cellar = Cellar { plan: layout.plan, needs: puzzle.needs, entrance, stairs: layout.stairs }

  // The last bottle is a spare. It goes in the first room, and the others get a room each.
  var shelves = rng.sample(rooms[1..], puzzle.bottles.size - 1)
  shelves.push(rooms[0])
  for index, bottle in puzzle.bottles {
    at = cellar.draw_free_point(edit rng, shelves[index].points())
    cellar.bottles[at] = bottle
  }

  // A strongbox holds more of a potion that's needed.
  prize = Bottle { potion: puzzle.bottles[0].potion, doses: prize_doses }
  for index, room in rng.sample(rooms, FixtureKind.all.size) {
    at = cellar.draw_free_point(edit rng, room.inner_points())
    cellar.fixtures[at] = Fixture.new(FixtureKind.all[index], prize)
  }

  // There are more creatures further down, and worse ones, but none in the first room.
  kinds = Species.all.first_items(depth + 2)
  for room in rng.sample(rooms[1..], creature_counts[depth]) {
    at = cellar.draw_free_point(edit rng, room.points())
    cellar.creatures.push(Creature.new(kinds[rng.below(kinds.size)], at))
  }

  cellar
}

// The wine goes beyond the barriers, with the stairs.
fn Cellar.lay_down_wine(edit self, edit rng: Rng) {
  far_side = distances(@stairs, point => @is_walkable(point)).keys()
  @wine = @draw_free_point(edit rng, far_side[1..])
}

fn barrier_for(effect: Effect) -> Tile {
  Tile.all.first_where(tile => tile.needs == effect) else panic("no barrier needs {effect.name}")
}

fn Cellar.draw_free_point(self, edit rng: Rng, points: [Point]) -> Point {
  free = points.filter(
    point => point != @entrance and not @bottles.has(point) and not @fixtures.has(point)
  )
  rng.choice(free) else panic("a room has more squares than things")
}

// Creatures keep out of the barriers.
pub fn Cellar.is_walkable(self, point: Point) -> Bool {
  @plan.tile(point) == :floor and not @fixtures.has(point)
}

pub fn Cellar.find_creature(self, point: Point) -> Size? {
  @creatures.find_where(creature => creature.at == point)
}

// Lighting the lantern shows every open square and the walls around it.
pub fn Cellar.reveal_all(edit self) {
  for point in all_points() {
    if @plan.tile(point) != :wall { @explored.extend(point.surroundings()) }
  }
}
