// The floor plan of one cellar: what each square is, what can be seen from it and how far away the
// others are.
import ./law { Effect }

part plan_terms

pub const width = 46
pub const height = 15

pub data Point { x: Int, y: Int }

pub table Direction | dx: Int | dy: Int {
  north             | 0       | -1
  south             | 0       | 1
  west              | -1      | 0
  east              | 1       | 0
}

pub fn Point.toward(self, direction: Direction) -> Point {
  Point { x: @x + direction.dx, y: @y + direction.dy }
}

pub spec fn Point.is_beside(self, other: Point) -> Bool {
  (@x - other.x).abs() + (@y - other.y).abs() == 1
}

// The point itself and the eight that touch it.
pub fn Point.surroundings(self) -> List<Point> { points_in(@x - 1, @y - 1, 3, 3) }

pub fn Point.steps_to(self, other: Point) -> Int { (@x - other.x).abs() + (@y - other.y).abs() }

// Lists the points of a rectangle, row by row.
pub fn points_in(left: Int, top: Int, columns: Int, rows: Int) -> List<Point> {
  var points = List<Point>()
  for y in top..top + rows {
    for x in left..left + columns { points.push(Point { x, y }) }
  }

  points
}

pub fn all_points() -> List<Point> { points_in(0, 0, width, height) }

// A tile that `needs` an effect is a barrier, which only an apprentice under that effect can enter.
pub table Tile | needs: Effect? {
  wall         | none
  floor        | none
  stairs       | none
  chasm        | :floating
  crack        | :shrinking
  darkness     | :glowing
}

pub fn Tile.is_barrier(self) -> Bool { @needs is not none }

pub fn Tile.admits(self, effects: [Effect]) -> Bool {
  if @needs is some(effect) { effects.has(effect) } else { self != :wall }
}

pub type Plan { tiles: List<Tile> } where tiles.size == width * height

pub fn Plan.solid() -> Plan { Plan { tiles: List.filled(width * height, Tile.wall) } }

fn is_inside(point: Point) -> Bool { 0 <= point.x < width and 0 <= point.y < height }

// Everything beyond the edges is wall.
pub fn Plan.tile(self, point: Point) -> Tile {
  if is_inside(point) { @tiles[point.y * width + point.x] } else { :wall }
}

pub fn Plan.set(edit self, point: Point, tile: Tile) {
  require is_inside(point)

  @tiles[point.y * width + point.x] = tile
}

// Returns how many steps it takes to reach each point that can be reached, nearest first.
pub fn distances(from: Point, is_open: fn(Point) -> Bool) -> Map<Point, Int> {
  distances_by(from, (_, next, _) => is_open(next))
}

// The same, where `can_step` is given the square that a step leaves, the one that it enters, and
// which step of the walk it is. A step that it allows late has to be allowed early too.
pub fn distances_by(from: Point, can_step: fn(Point, Point, Int) -> Bool) -> Map<Point, Int> {
  claim is_traced(result, from, can_step)
  claim every point, _ in result { has_no_shortcut(result, point, can_step) }

  var steps = Map.of_pairs([(from, 0)]), waiting = Deque<Point>()
  waiting.push_back(from)
  while waiting.first() is some(point) {
    invariant is_under_way(steps, waiting, from, can_step)

    count = steps[point] + 1
    for index, direction in Direction.all {
      invariant is_under_way(steps, waiting, from, can_step)
      invariant waiting.first() == point and steps.get(point) == count - 1
      invariant every way in Direction.all[..index] {
        steps.has(point.toward(way)) or not can_step(point, point.toward(way), count)
      }

      next = point.toward(direction)
      if steps.has(next) or not can_step(point, next, count) { continue }
      steps[next] = count
      waiting.push_back(next)
    }

    spec queued = waiting
    waiting.pop_front()
    prove every i in 0..waiting.size { waiting[i] == queued[i + 1] }
  }

  steps
}

// Returns true if no wall stands between two points. The answer is the same from either end.
pub fn Plan.has_clear_line(self, a: Point, b: Point) -> Bool {
  @is_clear_toward(a, b) or @is_clear_toward(b, a)
}

fn Plan.is_clear_toward(self, from: Point, to: Point) -> Bool {
  (dx, dy) = (to.x - from.x, to.y - from.y)
  steps = max(dx.abs(), dy.abs())
  for step in 1..steps {
    point = Point { x: from.x + rounded(dx * step, steps), y: from.y + rounded(dy * step, steps) }
    if @tile(point) == :wall { return false }
  }

  true
}

// Divides to the nearest whole number, with halves going away from zero.
fn rounded(top: Int, bottom: Int) -> Int { (2 * top + top.sign() * bottom) / (2 * bottom) }

// Returns the open squares in sight, and the walls around them.
pub fn Plan.in_sight(self, eye: Point, radius: Int) -> Set<Point> {
  var sight = Set<Point>()
  for point in points_in(eye.x - radius, eye.y - radius, 2 * radius + 1, 2 * radius + 1) {
    // A terminal's cells are tall, so a row counts for more than a column.
    is_near = (point.x - eye.x).pow(2) + 2 * (point.y - eye.y).pow(2) <= radius.pow(2)
    if not is_near or @tile(point) == :wall or not @has_clear_line(eye, point) { continue }
    sight.add(point)
    sight.extend(point.surroundings().filter(near => @tile(near) == :wall))
  }

  sight
}
