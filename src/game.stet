// The state of an expedition, what she may do in it, and what any action is sure to do. How each
// is carried out is in turn.stet. This module knows nothing about the screen or the keys.
import random { Rng }
import ./action { Action, Refusal }
import ./apprentice { Apprentice, max_hearts }
import ./cellar { Cellar, draw_cellars }
import ./event { Event, Subject, Trial }
import ./fixture { is_worked_by }
import ./lab { Lab }
import ./law { Effect, Law }
import ./notebook { names_what_was_identified }
import ./plan { Direction, Point, distances }
import ./potion { Ingredient, Pairing, Potion, mix }
import ./satchel { Bottle, Satchel }

part game_terms, take_back, turn

const hourglass_turns = 3

pub type Ending = won | lost

pub type Game {
  pub readonly lab: Lab,
  pub readonly satchel: Satchel,
  pub readonly apprentice: Apprentice,
  // Every cellar as it was generated, and the one that she's in as it is now.
  pub readonly cellars: Frozen<List<Cellar>>,
  pub readonly cellar: Cellar,
  pub readonly depth: Size = 0,
  pub readonly turn: Size = 0,
  pub readonly ending: Ending? = none,
  pub readonly trials: List<Trial> = [],
  pub readonly hourglass_left: Size = hourglass_turns,
  satchel_on_arrival: Satchel = Satchel.new(),
  rng: Rng,
  // What there is to take back.
  last_turn: LastTurn = :nothing,
  // What the latest action led to.
  pub readonly news: List<Event> = [],
}
  // Nothing that she does changes the law, not even the hourglass.
  claim every method { @lab.law == old @lab.law }
  // The cellars that the stairs and the hourglass lead to stay as they were generated.
  claim every method { identical(@cellars, old @cellars) }
  // The notebook has been told just the trials that its page lists, as far as each subject shows.
  claim @lab.notebook.observations == @trials.map(trial => trial.observation)
  claim every trial in @trials { trial.observation.watched == trial.subject.watched() }
  // Only a trial puts a trial in the news. `take_back` starts the news afresh, as `act` does.
  claim every method except [act, take_back, carry_out, sip, splash, pour, try_on] {
    trials_in(@news) == trials_in(old @news)
  }
  // No dose appears or vanishes. The two helpers that are left out each do half of a move.
  claim every method except [pick_up, enter_cellar] {
    if (old self).has_every_dose() { @has_every_dose() }
  }

pub fn Game.new(seed: u64) -> Game {
  claim result.satchel.doses_found == 0 and result.is_as_on_arrival() and result.has_every_dose()
  claim result.lab.notebook.observations.is_empty() and result.is_at_entrance()
  claim result.last_turn is :nothing

  var rng = random.new(seed)
  law = Law.draw(edit rng)
  cellars = draw_cellars(edit rng, law)
  var game = Game {
    lab: Lab.new(law),
    satchel: Satchel.new(),
    apprentice: Apprentice { at: cellars[0].entrance },
    cellar: cellars[0],
    cellars: Frozen.of(cellars),
    rng,
  }

  game.news.push(:arrived(0))
  game.look_around()
  game
}

pub fn Game.in_sight(self) -> Set<Point> {
  @cellar.plan.in_sight(@apprentice.at, @apprentice.sight_radius())
}

pub fn Game.is_in_barrier(self) -> Bool { @cellar.plan.tile(@apprentice.at).is_barrier() }

pub fn Game.fixture_in_reach(self) -> Point? {
  @apprentice.at.surroundings().first_where(point => @cellar.fixtures.has(point))
}

// A splash hits the nearest creature in sight, and a tie goes to one that's awake, and then to the
// one that was generated first. This returns its index.
pub fn Game.splash_target(self) -> Size? {
  claim if result is some(index) {
    index < @cellar.creatures.size and @in_sight().has(@cellar.creatures[index].at)
  }

  claim every other in 0..@cellar.creatures.size {
    if @in_sight().has(@cellar.creatures[other].at) {
      result is some(index) and @is_splashed_first(index, other)
    }
  }

  sight = @in_sight()
  index = try @cellar.creatures.find_min_by(creature => {
    (not sight.has(creature.at), creature.at.steps_to(@apprentice.at), creature.is_stopped())
  })

  if sight.has(@cellar.creatures[index].at) { index } else { none }
}

pub fn Game.refusal(self, action: Action) -> Refusal? {
  claim if @ending is not none { result == :expedition_over }

  // She can use or mix any doses that she has, wherever the rules allow it.
  claim if action.tried() is some(potion) {
    (result is none)
      == (@ending is none
        and @satchel.doses_of(potion) > 0
        and @subject_of(action) is not none
        and not (action is :sip(_) and @is_in_barrier()))
  }

  claim if action is :mix(a, b, _) {
    (result is none)
      == (@ending is none
        and @satchel.doses_of(a) > 0
        and @satchel.doses_of(b) > 0
        and every ingredient: Ingredient { not (a.has(ingredient) and b.has(ingredient)) })
  }

  if @ending is not none { return :expedition_over }
  match action {
    :wait => none
    :walk(direction) => {
      next = @apprentice.at.toward(direction)
      if @cellar.fixtures.get(next) is some(fixture) { return :in_the_way(fixture) }
      if next == @cellar.stairs and @cellar.wine is not none { return :forgot_wine }
      tile = @cellar.plan.tile(next)
      if tile.admits(@apprentice.effects) { none } else { :blocked(tile) }
    }
    :sip(potion) | :splash(potion) | :pour(potion) if @satchel.doses_of(potion) == 0 => :no_dose
    :sip(_) => if @is_in_barrier() { :inside_barrier } else { none }
    :splash(_) => if @splash_target() is none { :nothing_to_splash } else { none }
    :pour(_) => if @fixture_in_reach() is none { :nothing_to_pour_on } else { none }
    :mix(a, b, _) if @satchel.doses_of(a) == 0 or @satchel.doses_of(b) == 0 => :no_dose
    :mix(a, b, _) => if a.can_mix_with(b) { none } else { :too_alike }
    :turn_hourglass => if @hourglass_left == 0 { :no_sand } else { none }
  }
}

// An action that's refused takes no time.
pub fn Game.act(edit self, action: Action) {
  spec before = old self
  spec is_refused = before.refusal(action) is not none

  claim if is_refused { identical(self, Game { ..before, news: @news }) }

  // Just the doses that she chose are used or mixed, and what she finds leaves the cellar.
  claim if not is_refused and @hourglass_left == before.hourglass_left {
    has_moved(before.satchel, @satchel, action, before.bottle_found(action))
      and (@depth != before.depth or is_stock_after(before, action, @cellar))
  }

  // The hourglass turns only if she turns it or faints, and puts every dose back where it was.
  claim if not is_refused and action is :turn_hourglass { @hourglass_left < before.hourglass_left }
  claim if @hourglass_left != before.hourglass_left {
    (action is :turn_hourglass or @news.has(:fainted)) and @is_as_on_arrival()
  }

  // Only the stairs change what the hourglass goes back to.
  claim if @depth == before.depth {
    identical(@satchel_on_arrival, before.satchel_on_arrival)
  } else {
    has_moved(before.satchel, @satchel_on_arrival, action, before.bottle_found(action))
      and @is_as_on_arrival()
  }

  // A trial adds one observation to the notebook, and nothing else adds or loses any.
  claim if not is_refused and action.tried() is some(potion) {
    before.subject_of(action) is some(subject)
      and has_tried(before, self, subject, potion)
      and trials_in(@news) == @trials.last_items(1)
  } else {
    identical(@lab.notebook, before.lab.notebook)
      and @trials == before.trials
      and trials_in(@news).is_empty()
  }

  // She moves a square at a time, and is never in a wall, or in a barrier without its effect.
  claim if not is_refused and @hourglass_left == before.hourglass_left and @depth == before.depth {
    has_same_map(@cellar, before.cellar)
      and @apprentice.at == (before.destination(action) else before.apprentice.at)
      and (@may_be_here() or not before.may_be_here())
  }

  // Her effects come from her last sip alone, and she starts each cellar with none.
  claim if @hourglass_left != before.hourglass_left or @depth != before.depth {
    @is_at_entrance()
  } else if not is_refused and action is :sip(potion) {
    every effect: Effect {
      @apprentice.is_under(effect) == @lab.law.gives(potion, effect)
    }
  } else {
    @apprentice.effects == before.apprentice.effects or @apprentice.effects.is_empty()
  }

  // The only way on is by the stairs.
  claim if @depth != before.depth or (@ending == :won and before.ending is none) {
    before.destination(action) == before.cellar.stairs and before.cellar.wine is none
  }

  // A trial can't be taken back, and any other turn keeps the game as it found it.
  claim if not is_refused {
    if action.tried() is none {
      @last_turn is :began_at(snapshot) and identical(snapshot.value, before.snapshot())
    } else {
      @last_turn is :trial
    }
  }

  @news.clear()
  if @refusal(action) is some(reason) { return @news.push(:refused(reason)) }

  // Clearing the news changed nothing that these read.
  prove @destination(action) == before.destination(action)
  prove @worked_fixture(action) == before.worked_fixture(action)
  prove @subject_of(action) == before.subject_of(action)

  @last_turn = @last_turn_after(action)
  @carry_out(action)
  @end_turn()
}

// Ends the expedition as lost. It isn't an action, since it takes no turn.
pub fn Game.give_up(edit self) {
  claim identical(self, Game { ..old self, ending: (old @ending) else :lost })

  if @ending is none { @ending = :lost }
}
