// Digs a cellar: six rooms joined by passages, and a hall whose barriers stand before the stairs.
//
//     room - room   room - [ landing | barriers | stairs ]
//      |      |      |
//     room   room - room
import random { Rng }
import ./plan { Plan, Point, Tile, all_points, points_in, width }

// Each room lies in its own cell of a grid, and passages turn on the lines between the cells.
const grid_columns = 3
const grid_rows = 2
const cell_width = 11
const cell_height = 7

const hall_left = grid_columns * cell_width + 2
const hall_width = 10
const landing_width = 3
const barriers_width = 4

pub data Room { left: Int, top: Int, columns: Int, rows: Int }

pub fn Room.points(self) -> List<Point> { points_in(@left, @top, @columns, @rows) }

// Something that stands on one of these can't block a doorway.
pub fn Room.inner_points(self) -> List<Point> {
  points_in(@left + 1, @top + 1, @columns - 2, @rows - 2)
}

// She arrives in the first of the `rooms`, which don't include the hall.
pub data Layout { plan: Plan, rooms: List<Room>, stairs: Point }

// With two barriers, one lies right behind the other, so there's nowhere to stop between them.
pub fn dig(edit rng: Rng, barriers: [Tile]) -> Layout {
  require 1 <= barriers.size <= 2

  var plan = Plan.solid()
  cells = points_in(0, 0, grid_columns, grid_rows)
  rooms = Map.of(cells, cell => (cell, draw_room(edit rng, cell)))
  for _, room in rooms { fill(edit plan, room.points(), :floor) }
  for (a, b) in draw_links(edit rng, cells) { join(edit plan, edit rng, rooms[a], rooms[b]) }

  rows = rng.between(5, 9)
  hall = Room { left: hall_left, top: rng.between(1, 14 - rows), columns: hall_width, rows }
  fill(edit plan, hall.points(), :floor)
  join(edit plan, edit rng, rooms[Point { x: grid_columns - 1, y: rng.below(grid_rows) }], hall)
  raise_barriers(edit plan, edit rng, hall, barriers)

  stairs = Point { x: hall.left + hall.columns - 1, y: hall.top + rng.below(hall.rows) }
  plan.set(stairs, :stairs)

  var layout = Layout { plan, rooms: rooms.values(), stairs }
  layout.rooms.swap(0, rng.below(grid_rows) * grid_columns)
  if rng.chance(0.5) { layout.mirrored() } else { layout }
}

fn fill(edit plan: Plan, points: [Point], tile: Tile) {
  for point in points { plan.set(point, tile) }
}

fn draw_room(edit rng: Rng, cell: Point) -> Room {
  (columns, rows) = (rng.between(5, 8), rng.between(3, 4))
  Room {
    left: cell.x * cell_width + rng.between(2, cell_width - 1 - columns),
    top: cell.y * cell_height + rng.between(1 + cell.y, cell_height - 1 + cell.y - rows),
    columns,
    rows,
  }
}

// Chooses neighboring cells to join, so that all are connected. Some of the spare links are kept
// too, since a loop gives her somewhere to run.
fn draw_links(edit rng: Rng, cells: [Point]) -> List<(Point, Point)> {
  var pairs = cells.flat_map(
    cell => [(cell, cell.toward(:east)), (cell, cell.toward(:south))].filter(
      pair => cells.has(pair.1)
    )
  )
  rng.shuffle(edit pairs)

  var groups = Map.of(cells, cell => (cell, cell)), links = List<(Point, Point)>()
  for (a, b) in pairs {
    (kept, merged) = (groups[a], groups[b])
    if kept == merged and rng.chance(0.4) { continue }
    for cell in cells {
      if groups[cell] == merged { groups[cell] = kept }
    }

    links.push((a, b))
  }

  links
}

// Digs a passage from `a` to a room that's east or south of it.
fn join(edit plan: Plan, edit rng: Rng, a: Room, b: Room) {
  (from, to) = (draw_inner_point(edit rng, a), draw_inner_point(edit rng, b))
  corners = if b.left / cell_width > a.left / cell_width {
    x = b.left / cell_width * cell_width
    [from, Point { x, y: from.y }, Point { x, y: to.y }, to]
  } else {
    [from, Point { x: from.x, y: cell_height }, Point { x: to.x, y: cell_height }, to]
  }

  for index in 1..corners.size {
    fill(edit plan, line(corners[index - 1], corners[index]), :floor)
  }
}

fn draw_inner_point(edit rng: Rng, room: Room) -> Point {
  rng.choice(room.inner_points()) else panic("a room is at least 3 by 3")
}

fn line(a: Point, b: Point) -> List<Point> {
  points_in(min(a.x, b.x), min(a.y, b.y), (a.x - b.x).abs() + 1, (a.y - b.y).abs() + 1)
}

// Each barrier is a band across the whole hall. A crack runs through a band of wall.
fn raise_barriers(edit plan: Plan, edit rng: Rng, hall: Room, barriers: [Tile]) {
  columns = barriers_width / barriers.size
  for index, barrier in barriers {
    left = hall.left + landing_width + index * columns
    band = points_in(left, hall.top, columns, hall.rows)
    if barrier == :crack {
      fill(edit plan, band, :wall)
      fill(edit plan, points_in(left, hall.top + rng.below(hall.rows), columns, 1), :crack)
    } else {
      fill(edit plan, band, barrier)
    }
  }
}

fn Layout.mirrored(self) -> Layout {
  var plan = Plan.solid()
  for point in all_points() { plan.set(mirror(point), @plan.tile(point)) }
  rooms = @rooms.map(room => Room { ..room, left: width - room.left - room.columns })
  Layout { plan, rooms, stairs: mirror(@stairs) }
}

fn mirror(point: Point) -> Point { Point { x: width - 1 - point.x, y: point.y } }
