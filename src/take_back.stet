// Taking back the last turn: what's kept for it, how it's done, and the proofs that it's whole.
part of game

// All that a turn can change, unless it's a trial or ends the expedition.
type Snapshot {
  satchel: Satchel,
  apprentice: Apprentice,
  cellar: Cellar,
  depth: Size,
  turn: Size,
  hourglass_left: Size,
  satchel_on_arrival: Satchel,
  rng: Rng,
}

// The snapshot is shared, since the screen copies the whole game at each key.
type LastTurn = nothing | trial | began_at(Frozen<Snapshot>)

fn Game.snapshot(self) -> Snapshot {
  Snapshot {
    satchel: @satchel,
    apprentice: @apprentice,
    cellar: @cellar,
    depth: @depth,
    turn: @turn,
    hourglass_left: @hourglass_left,
    satchel_on_arrival: @satchel_on_arrival,
    rng: @rng,
  }
}

// What there will be to take back once she has done this.
fn Game.last_turn_after(self, action: Action) -> LastTurn {
  match action {
    :sip(_) | :splash(_) | :pour(_) => :trial
    :walk(_) | :wait | :mix(_, _, _) | :turn_hourglass => :began_at(Frozen.of(@snapshot()))
  }
}

// Takes back the last turn. It isn't an action, since it takes no turn.
pub fn Game.take_back(edit self) {
  spec before = old self

  claim if before.ending is none and before.last_turn is :began_at(_) {
    @news == [:took_back] and @last_turn is :nothing
  } else {
    @news is [:refused(_)] and is_same_but_for_news(self, before)
  }

  // She never unlearns anything, or takes up an expedition that has ended.
  claim identical(@lab, before.lab) and @trials == before.trials and @ending == before.ending

  // The last page has shown the true law, so there's no going back from it.
  if @ending is not none {
    @news = [:refused(:expedition_over)]
    return
  }

  match copy @last_turn {
    :nothing => @news = [:refused(:nothing_to_take_back)]
    :trial => @news = [:refused(:trial_is_final)]
    :began_at(snapshot) => {
      @satchel = snapshot.satchel
      @apprentice = snapshot.apprentice
      @cellar = snapshot.cellar
      @depth = snapshot.depth
      @turn = snapshot.turn
      @hourglass_left = snapshot.hourglass_left
      @satchel_on_arrival = snapshot.satchel_on_arrival
      @rng = snapshot.rng
      @last_turn = :nothing
      @news = [:took_back]
    }
  }
}

// Whatever she does, taking it back leaves the whole game as it was, with no more to take back.
pub proof fn a_turn_is_taken_back_whole(game: Game, action: Action) {
  require game.refusal(action) is none and action.tried() is none

  claim if after(game, action) returns played {
    if played.ending is none {
      identical(taken_back(played), with_nothing_to_take_back(game))
    }
  }
}

pub proof fn a_trial_is_never_taken_back(game: Game, action: Action) {
  require game.refusal(action) is none and action.tried() is not none

  claim if after(game, action) returns played { is_same_but_for_news(taken_back(played), played) }
}

// So the two fields in which a game differs once a turn is taken back don't change what follows.
pub proof fn the_next_turn_ignores_the_last(game: Game, action: Action) {
  require game.refusal(action) is none

  claim if after(game, action) returns played {
    if after(with_nothing_to_take_back(game), action) returns replayed {
      identical(replayed, played)
    }
  }
}

spec fn is_same_but_for_news(a: Game, b: Game) -> Bool { identical(a, Game { ..b, news: a.news }) }

spec fn with_nothing_to_take_back(game: Game) -> Game {
  Game { ..game, last_turn: :nothing, news: [:took_back] }
}

fn taken_back(take game: Game) -> Game {
  game.take_back()
  game
}
