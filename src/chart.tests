import random { Rng }
import ./fixture { Fixture }
import ./game { edit_cellar, in_any_cellar, prize }
import ./journey { chart_of, travel }
import ./law { Effect }
import ./plan { Plan, all_points }

// Her chart of a cellar that's drawn as on the screen, with # for a wall and L for the lantern. A ?
// is floor that she hasn't seen, and she stands in a chasm at &.
fn drawn(rows: [Str], effects: [Effect] = [], turns: Size = 0) -> Chart {
  nowhere = Point { x: -9, y: -9 }
  var cellar = Cellar { plan: Plan.solid(), needs: [], entrance: nowhere, stairs: nowhere }
  var her = Apprentice { at: nowhere, effects: copy effects, turns_left: turns }
  for y, row in rows {
    for x, glyph in row.char_list() {
      at = Point { x: x + 1, y: y + 1 }
      cellar.plan.set(at, tile_for(glyph))
      cellar.explored.extend(at.surroundings())
      match glyph {
        '@' | '&' => her.at = at
        '>' => cellar.stairs = at
        '!' => cellar.bottles[at] = prize
        'W' => cellar.wine = at
        'U' => cellar.fixtures[at] = Fixture { kind: :cauldron, reward: :meal }
        'L' => cellar.fixtures[at] = Fixture { kind: :lantern, reward: none }
        '$' => cellar.fixtures[at] = Fixture { kind: :strongbox, reward: none }
        else => {}
      }
    }
  }

  cellar.explored.retain(at => rows.get(at.y - 1)?.get(at.x - 1) != '?')
  Chart.new(cellar, her)
}

table tile_for(glyph: Char) -> Tile {
  '#'        => :wall
  '>'        => :stairs
  ':' or '&' => :chasm
  '='        => :crack
  else       => :floor
}

test "the places come in order, with or without a reward, and two barriers are one" {
  expect drawn(["$L@U:=W>"]).places()
    == [:stairs, :wine, :barrier, :fixture(:cauldron), :fixture(:lantern), :fixture(:strongbox)]
  expect drawn(["@.?"]).places().is_empty()
}

test "her way goes around walls, objects, the stairs and what she hasn't seen" {
  obstacle = each("#", "U", ">", "?")
  expect drawn(["@{obstacle}W", "..."]).way(:go_to(:wine)) == :away(4, :south)
  expect drawn(["@{obstacle}W"]).way(:go_to(:wine)) == :no_way
}

test "of first steps that tie, she prefers north, then south, west and east" {
  expect drawn([":::", "#.#", ".@.", "#.#", ":::"]).way(:go_to(:barrier)) == :away(1, :north)
  expect drawn([":.@.:", "##.##", "##:##"]).way(:go_to(:barrier)) == :away(1, :south)
  expect drawn([":.@.:"]).way(:go_to(:barrier)) == :away(1, :west)
  expect drawn([":..@.:"]).way(:go_to(:barrier)) == :away(1, :east)
}

test "she goes to the floor beside an object or a barrier, and a corner won't do" {
  expect drawn(["@U"]).way(:go_to(:fixture(:cauldron))) == :here
  expect drawn(["@.", ".U"]).way(:go_to(:fixture(:cauldron))) == :away(1, :south)
  expect drawn(["..:&."], [:floating], 1).way(:go_to(:barrier)) == :away(1, :east)
}

test "she enters a barrier only if her sip lasts that far, and heads straight in if she has to" {
  hall = ["@.::.", "..::>"]
  expect drawn(hall, [:floating], 3).way(:go_to(:stairs)) == :away(5, :south)
  expect drawn(hall, [:floating], 2).way(:go_to(:stairs)) == :away(5, :east)
  expect drawn(hall, [:floating], 1).way(:go_to(:stairs)) == :no_way
  expect drawn(["@:=>"], [:floating], 9).way(:go_to(:stairs)) == :no_way
  expect drawn(["@:=>"], [:floating, :shrinking], 1).way(:go_to(:stairs)) == :away(3, :east)
}

test "there's no way to the last stairs without the wine" {
  expect drawn(["W@>"]).way(:go_to(:stairs)) == :no_way
}

test "exploring heads for the nearest bottle or the wine, before any edge of her map" {
  find = each("!", "W")
  expect drawn(["?.@..{find}"]).way(:explore) == :away(3, :east)
  expect drawn(["!..@.{find}"]).way(:explore) == :away(2, :east)
  expect drawn(["{find}.@.!"]).way(:explore) == :away(2, :west)
}

test "exploring heads for the nearest edge when she can't reach a bottle" {
  expect drawn(["?...@.?.!"]).way(:explore) == :away(1, :east)
  expect drawn(["?...@{each("#", "U", ">", ":")}!"], [:floating], 9).way(:explore)
    == :away(3, :west)
}

test "exploring never steps into a barrier" {
  expect drawn(["@::.?"], [:floating], 9).way(:explore) == :no_way
  expect drawn([".&:.?"], [:floating], 1).way(:explore) == :no_way
  expect drawn(["&.:!"], [:floating], 9).way(:explore) == :no_way
}

// Redraws all that isn't on her map, and takes away the creatures that she can't see.
fn scramble_unseen(edit cellar: Cellar, sight: Set<Point>, edit rng: Rng) {
  cellar.creatures.retain(creature => sight.has(creature.at))
  for point in all_points().filter(point => not cellar.explored.has(point)) {
    cellar.plan.set(point, Tile.all[rng.below(Tile.all.size)])
    _ = cellar.bottles.swap_remove(point)
    _ = cellar.fixtures.swap_remove(point)
    match rng.below(8) {
      0 => cellar.bottles[point] = prize
      1 => cellar.fixtures[point] = Fixture.new(FixtureKind.all[rng.below(3)], prize)
      2 => if not cellar.explored.has(cellar.stairs) { cellar.stairs = point }
      3 => if cellar.wine is some(wine) and not cellar.explored.has(wine) { cellar.wine = point }
      else => {}
    }
  }
}

test "her chart is the same whatever lies off her map" (seed: u64) {
  var rng = random.new(seed)
  var game = in_any_cellar(seed, edit rng)
  for _ in 0..rng.below(6) {
    _ = travel(edit game, :explore) catch _ { break }
  }

  var other = copy game
  edit_cellar(edit other, (edit cellar) => scramble_unseen(edit cellar, game.in_sight(), edit rng))
  expect chart_of(other) == chart_of(game)
}
