// Walks her somewhere by ordinary steps, and stops when there's something to see or to decide.
import ./chart { Chart, Journey, Place }
import ./creature { Creature, Species }
import ./game { Game, after }
import ./plan { Direction }
import ./potion { Potion }

part journey_terms

// Why she won't take a step.
pub type Halt =
  | inside_barrier
  | nothing_to_explore
  | already_there(Place)
  | no_way(Place)
  | threatened_by(Species)
  | blocked_by(Species)

pub fn chart_of(game: Game) -> Chart { Chart.new(game.cellar, game.apprentice) }

// Returns the steps that she took, and fails if she takes none. Only the last step can have news.
//
// It always ends, since each step adds to her map, or else shortens her way by one.
pub fn travel(edit game: Game, journey: Journey) -> List<Direction> {
  // A journey that's refused changes nothing, and any other is just its steps.
  claim if fails {
    identical(game, old game)
  } else {
    not result.is_empty() and identical(game, walked(old game, result))
  }

  // No step is toward a creature, so she neither swats one nor slips past it.
  claim before Game.act(walker, action) {
    action is :walk(direction) and is_clear(walker, direction)
  }

  // Exploring never moves her inside a barrier, where a step the wrong way can waste her sip.
  claim before Game.act(walker, _) { journey != :explore or not stands_in_barrier(walker) }
  claim (fails Halt.inside_barrier) == (journey == :explore and stands_in_barrier(old game))

  // She tries no potion, and loses no dose unless she faints.
  claim game.trials == old game.trials and identical(game.lab.notebook, old game.lab.notebook)
  claim game.news.has(:fainted) or keeps_doses(old game, game)

  // She takes the stairs only if they were chosen.
  claim if journey != :go_to(:stairs) {
    game.depth == old game.depth and (game.ending != :won or old game.ending == :won)
  }

  is_wary = sees_awake_creature(game)
  var steps = List<Direction>(), direction = next_step(game, journey)
  loop {
    invariant identical(game, walked(old game, steps)) and keeps_doses(old game, game)
    invariant if journey != :go_to(:stairs) {
      game.depth == old game.depth and game.apprentice.at.toward(direction) != game.cellar.stairs
    }

    game.act(:walk(direction))
    steps.push(direction)
    is_eventful = not game.news.is_empty() or game.ending is not none
    if is_wary or is_eventful or sees_awake_creature(game) { return steps }
    direction = next_step(game, journey) catch _ { return steps }
  }
}

fn next_step(game: Game, journey: Journey) -> Direction {
  claim if succeeds {
    next = game.apprentice.at.toward(result)
    is_clear(game, result) and (next != game.cellar.stairs or journey == :go_to(:stairs))
  }

  if journey is :explore and game.is_in_barrier() { fail Halt.inside_barrier }

  direction = match (chart_of(game).way(journey), journey) {
    (:away(_, first), _) => first
    (:here | :no_way, :explore) => fail Halt.nothing_to_explore
    (:here, :go_to(place)) => fail Halt.already_there(place)
    (:no_way, :go_to(place)) => fail Halt.no_way(place)
  }

  for side in Direction.all {
    if creature_beside(game, side) is some(creature) and not creature.is_stopped() {
      fail Halt.threatened_by(creature.species)
    }
  }

  if creature_beside(game, direction) is some(creature) { fail Halt.blocked_by(creature.species) }
  direction
}

// However dim her sight, it reaches the squares beside her.
fn creature_beside(game: Game, side: Direction) -> Creature? {
  game.cellar.creatures[try game.cellar.find_creature(game.apprentice.at.toward(side))]
}

fn sees_awake_creature(game: Game) -> Bool {
  sight = game.in_sight()
  game.cellar.creatures.any(creature => sight.has(creature.at) and not creature.is_stopped())
}
