// Walks her somewhere by ordinary steps, and stops when there's something to see or to decide.
import ./chart { Chart, Journey, Place }
import ./creature { Creature, Species }
import ./game { Game }
import ./plan { Direction }

// Why she won't take a step.
pub type Halt =
  | nothing_to_explore
  | already_there(Place)
  | no_way(Place)
  | threatened_by(Species)
  | blocked_by(Species)

pub fn chart_of(game: Game) -> Chart { Chart.new(game.cellar, game.apprentice) }

// Returns the steps that she took, and fails if she takes none. Only the last step can have news.
//
// It always ends, since each step adds to her map, or else shortens her way by one.
pub fn travel(edit game: Game, journey: Journey) -> List<Direction> {
  is_wary = sees_awake_creature(game)
  var steps = List<Direction>(), direction = next_step(game, journey)
  loop {
    game.act(:walk(direction))
    steps.push(direction)
    is_eventful = not game.news.is_empty() or game.ending is not none
    if is_wary or is_eventful or sees_awake_creature(game) { return steps }
    direction = next_step(game, journey) catch _ { return steps }
  }
}

fn next_step(game: Game, journey: Journey) -> Direction {
  direction = match (chart_of(game).way(journey), journey) {
    (:away(_, first), _) => first
    (:here | :no_way, :explore) => fail Halt.nothing_to_explore
    (:here, :go_to(place)) => fail Halt.already_there(place)
    (:no_way, :go_to(place)) => fail Halt.no_way(place)
  }

  for side in Direction.all {
    if creature_beside(game, side) is some(creature) and not creature.is_stopped() {
      fail Halt.threatened_by(creature.species)
    }
  }

  if creature_beside(game, direction) is some(creature) { fail Halt.blocked_by(creature.species) }
  direction
}

// However dim her sight, it reaches the squares beside her.
fn creature_beside(game: Game, side: Direction) -> Creature? {
  game.cellar.creatures[try game.cellar.find_creature(game.apprentice.at.toward(side))]
}

fn sees_awake_creature(game: Game) -> Bool {
  sight = game.in_sight()
  game.cellar.creatures.any(creature => sight.has(creature.at) and not creature.is_stopped())
}
