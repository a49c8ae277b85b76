// Her map, and the ways that she can find on it. A Chart holds nothing that she hasn't been shown,
// so a way that's worked out from one can't give anything away.
import ./apprentice { Apprentice }
import ./cellar { Cellar }
import ./fixture { FixtureKind }
import ./plan { Direction, Point, Tile, distances_by }

pub type Place = stairs | wine | barrier | fixture(FixtureKind)

const places_in_order: List<Place> =
  [Place.stairs, Place.wine, Place.barrier] + FixtureKind.all.map(kind => Place.fixture(kind))

pub type Journey = explore | go_to(Place)

pub type Way = here | no_way | away(steps: Int, first: Direction)

data Square { tile: Tile, place: Place?, has_bottle: Bool }

pub type Chart { squares: Map<Point, Square>, her: Apprentice, lacks_wine: Bool }

pub fn Chart.new(cellar: Cellar, her: Apprentice) -> Chart {
  claim result.her == her and result.lacks_wine == (cellar.wine is not none)
  claim every at: Point {
    result.squares.get(at) == if cellar.explored.has(at) { square_at(cellar, at) } else { none }
  }

  var squares = Map<Point, Square>()
  for at in cellar.explored { squares[at] = square_at(cellar, at) }
  Chart { squares, her, lacks_wine: cellar.wine is not none }
}

// Two cellars that look alike on her map give the same chart. She knows if she has yet to find the
// wine, wherever it lies.
pub proof fn hides_what_is_off_her_map(a: Cellar, b: Cellar, her: Apprentice) {
  require a.explored == b.explored and (a.wine is none) == (b.wine is none)
  require every at in a.explored {
    a.plan.tile(at) == b.plan.tile(at)
      and a.bottles.has(at) == b.bottles.has(at)
      and a.fixtures.get(at)?.kind == b.fixtures.get(at)?.kind
      and (a.stairs == at) == (b.stairs == at)
      and (a.wine == at) == (b.wine == at)
  }

  claim Chart.new(a, her) == Chart.new(b, her)
}

fn square_at(cellar: Cellar, at: Point) -> Square {
  Square {
    tile: cellar.plan.tile(at),
    place: place_at(cellar, at),
    has_bottle: cellar.bottles.has(at),
  }
}

fn place_at(cellar: Cellar, at: Point) -> Place? {
  if at == cellar.stairs { return :stairs }
  if cellar.fixtures.get(at) is some(fixture) { return :fixture(fixture.kind) }
  if cellar.plan.tile(at).is_barrier() { return :barrier }
  if cellar.wine == at { :wine } else { none }
}

pub fn Chart.places(self) -> List<Place> {
  places_in_order.filter(place => @squares.any((_, square) => square.place == place))
}

pub fn Chart.bottle_count(self) -> Size { @squares.count((_, square) => square.has_bottle) }

pub fn Chart.way(self, journey: Journey) -> Way {
  claim if result is :away(_, first) {
    @journey_allows_step(journey, @her.at, @her.at.toward(first), 1)
  }

  match journey {
    :go_to(place) => @way_to_nearest(journey, at => @is_arrival(at, place))
    :explore => match @way_to_nearest(journey, at => @has_find(at)) {
      :no_way => @way_to_nearest(journey, at => @is_at_edge(at))
      way => way
    }
  }
}

fn Chart.has_find(self, at: Point) -> Bool {
  @squares.get(at) is some(square) and (square.has_bottle or square.place == :wine)
}

fn Chart.is_at_edge(self, at: Point) -> Bool {
  Direction.all.any(side => not @squares.has(at.toward(side)))
}

// She goes onto the stairs and the wine, and to the floor beside anything else.
fn Chart.is_arrival(self, at: Point, place: Place) -> Bool {
  square = @squares.get(at) else return false
  if place is :stairs | :wine { return square.place == place }
  square.tile == :floor and Direction.all.any(side => @squares.get(at.toward(side))?.place == place)
}

// It searches onward from each first step, since a search back from the goals couldn't count down
// her sip. A tie goes to the direction that's declared first.
fn Chart.way_to_nearest(self, journey: Journey, is_goal: fn(Point) -> Bool) -> Way {
  claim if result is :away(_, first) {
    @journey_allows_step(journey, @her.at, @her.at.toward(first), 1)
  }

  if is_goal(@her.at) { return :here }

  var best = Way.no_way
  for first in Direction.all {
    next = @her.at.toward(first)
    if not @journey_allows_step(journey, @her.at, next, 1) { continue }
    onward =
      distances_by(next, (from, to, step) => @journey_allows_step(journey, from, to, step + 1))
    goal = onward.keys().first_where(at => is_goal(at)) else continue
    steps = onward[goal] + 1
    if best is :away(fewest, _) and fewest <= steps { continue }
    best = :away(steps, first)
  }

  best
}

// A journey keeps to her map, and takes the stairs or a barrier only if it's meant to.
fn Chart.journey_allows_step(self, journey: Journey, from: Point, to: Point, step: Int) -> Bool {
  left = @squares.get(from) else return false
  entered = @squares.get(to) else return false
  @her.effects_allow_step(left.tile, entered.tile, step) and match entered.place {
    some(:stairs) => journey == :go_to(:stairs) and not @lacks_wine
    some(:fixture(_)) => false
    some(:barrier) => journey != :explore
    some(:wine) | none => true
  }
}
