// The rules of an expedition. This module knows nothing about the screen or the keys.
import random { Rng }
import ./action { Action, Refusal }
import ./apprentice { Apprentice, max_hearts }
import ./cellar { Cellar, draw_cellars }
import ./event { Event, Subject, Trial }
import ./fixture { is_worked_by }
import ./lab { Lab }
import ./law { Effect, Law }
import ./notebook { names_what_was_identified }
import ./plan { Direction, Point, distances }
import ./potion { Ingredient, Pairing, Potion, mix }
import ./satchel { Bottle, Satchel }

part game_terms, take_back

const hearts_from_stairs = 2
const hearts_from_meal = 3
const bite_chance = 0.6
const hourglass_turns = 3

pub type Ending = won | lost

pub type Game {
  pub readonly lab: Lab,
  pub readonly satchel: Satchel,
  pub readonly apprentice: Apprentice,
  // Every cellar as it was generated, and the one that she's in as it is now.
  pub readonly cellars: Frozen<List<Cellar>>,
  pub readonly cellar: Cellar,
  pub readonly depth: Size = 0,
  pub readonly turn: Size = 0,
  pub readonly ending: Ending? = none,
  pub readonly trials: List<Trial> = [],
  pub readonly hourglass_left: Size = hourglass_turns,
  satchel_on_arrival: Satchel = Satchel.new(),
  rng: Rng,
  // What there is to take back.
  last_turn: LastTurn = :nothing,
  // What the latest action led to.
  pub readonly news: List<Event> = [],
}
  // Nothing that she does changes the law, not even the hourglass.
  claim every method { @lab.law == old @lab.law }
  // The cellars that the stairs and the hourglass lead to stay as they were generated.
  claim every method { identical(@cellars, old @cellars) }
  // The notebook has been told just the trials that its page lists, as far as each subject shows.
  claim @lab.notebook.observations == @trials.map(trial => trial.observation)
  claim every trial in @trials { trial.observation.watched == trial.subject.watched() }
  // Only a trial puts a trial in the news. `take_back` starts the news afresh, as `act` does.
  claim every method except [act, take_back, carry_out, sip, splash, pour, try_on] {
    trials_in(@news) == trials_in(old @news)
  }
  // No dose appears or vanishes. The two helpers that are left out each do half of a move.
  claim every method except [pick_up, enter_cellar] {
    if (old self).has_every_dose() { @has_every_dose() }
  }

pub fn Game.new(seed: u64) -> Game {
  claim result.satchel.doses_found == 0 and result.is_as_on_arrival() and result.has_every_dose()
  claim result.lab.notebook.observations.is_empty() and result.is_at_entrance()
  claim result.last_turn is :nothing

  var rng = random.new(seed)
  law = Law.draw(edit rng)
  cellars = draw_cellars(edit rng, law)
  var game = Game {
    lab: Lab.new(law),
    satchel: Satchel.new(),
    apprentice: Apprentice { at: cellars[0].entrance },
    cellar: cellars[0],
    cellars: Frozen.of(cellars),
    rng,
  }

  game.news.push(:arrived(0))
  game.look_around()
  game
}

pub fn Game.in_sight(self) -> Set<Point> {
  @cellar.plan.in_sight(@apprentice.at, @apprentice.sight_radius())
}

pub fn Game.is_in_barrier(self) -> Bool { @cellar.plan.tile(@apprentice.at).needs is not none }

pub fn Game.fixture_in_reach(self) -> Point? {
  @apprentice.at.surroundings().first_where(point => @cellar.fixtures.has(point))
}

// A splash hits the nearest creature in sight, and a tie goes to one that's awake, and then to the
// one that was generated first. This returns its index.
pub fn Game.splash_target(self) -> Size? {
  claim if result is some(index) {
    index < @cellar.creatures.size and @in_sight().has(@cellar.creatures[index].at)
  }

  claim every other in 0..@cellar.creatures.size {
    if @in_sight().has(@cellar.creatures[other].at) {
      result is some(index) and @is_splashed_first(index, other)
    }
  }

  sight = @in_sight()
  index = try @cellar.creatures.find_min_by(creature => {
    (not sight.has(creature.at), creature.at.steps_to(@apprentice.at), creature.is_stopped())
  })

  if sight.has(@cellar.creatures[index].at) { index } else { none }
}

pub fn Game.refusal(self, action: Action) -> Refusal? {
  claim if @ending is not none { result == :expedition_over }

  // She can use or mix any doses that she has, wherever the rules allow it.
  claim if action.tried() is some(potion) {
    (result is none)
      == (@ending is none
        and @satchel.doses_of(potion) > 0
        and @subject_of(action) is not none
        and not (action is :sip(_) and @is_in_barrier()))
  }

  claim if action is :mix(a, b, _) {
    (result is none)
      == (@ending is none
        and @satchel.doses_of(a) > 0
        and @satchel.doses_of(b) > 0
        and every ingredient: Ingredient { not (a.has(ingredient) and b.has(ingredient)) })
  }

  if @ending is not none { return :expedition_over }
  match action {
    :wait => none
    :walk(direction) => {
      next = @apprentice.at.toward(direction)
      if @cellar.fixtures.get(next) is some(fixture) { return :in_the_way(fixture) }
      if next == @cellar.stairs and @cellar.wine is not none { return :forgot_wine }
      tile = @cellar.plan.tile(next)
      if tile.admits(@apprentice.effects) { none } else { :blocked(tile) }
    }
    :sip(potion) | :splash(potion) | :pour(potion) if @satchel.doses_of(potion) == 0 => :no_dose
    :sip(_) => if @is_in_barrier() { :inside_barrier } else { none }
    :splash(_) => if @splash_target() is none { :nothing_to_splash } else { none }
    :pour(_) => if @fixture_in_reach() is none { :nothing_to_pour_on } else { none }
    :mix(a, b, _) if @satchel.doses_of(a) == 0 or @satchel.doses_of(b) == 0 => :no_dose
    :mix(a, b, _) => if a.can_mix_with(b) { none } else { :too_alike }
    :turn_hourglass => if @hourglass_left == 0 { :no_sand } else { none }
  }
}

// An action that's refused takes no time.
pub fn Game.act(edit self, action: Action) {
  spec before = old self
  spec is_refused = before.refusal(action) is not none

  claim if is_refused { identical(self, Game { ..before, news: @news }) }

  // Just the doses that she chose are used or mixed, and what she finds leaves the cellar.
  claim if not is_refused and @hourglass_left == before.hourglass_left {
    has_moved(before.satchel, @satchel, action, before.bottle_found(action))
      and (@depth != before.depth or is_stock_after(before, action, @cellar))
  }

  // The hourglass turns only if she turns it or faints, and puts every dose back where it was.
  claim if not is_refused and action is :turn_hourglass { @hourglass_left < before.hourglass_left }
  claim if @hourglass_left != before.hourglass_left {
    (action is :turn_hourglass or @news.has(:fainted)) and @is_as_on_arrival()
  }

  // Only the stairs change what the hourglass goes back to.
  claim if @depth == before.depth {
    identical(@satchel_on_arrival, before.satchel_on_arrival)
  } else {
    has_moved(before.satchel, @satchel_on_arrival, action, before.bottle_found(action))
      and @is_as_on_arrival()
  }

  // A trial adds one observation to the notebook, and nothing else adds or loses any.
  claim if not is_refused and action.tried() is some(potion) {
    before.subject_of(action) is some(subject)
      and has_tried(before, self, subject, potion)
      and trials_in(@news) == @trials.last_items(1)
  } else {
    identical(@lab.notebook, before.lab.notebook)
      and @trials == before.trials
      and trials_in(@news).is_empty()
  }

  // She moves a square at a time, and is never in a wall, or in a barrier without its effect.
  claim if not is_refused and @hourglass_left == before.hourglass_left and @depth == before.depth {
    has_same_map(@cellar, before.cellar)
      and @apprentice.at == (before.destination(action) else before.apprentice.at)
      and (@may_be_here() or not before.may_be_here())
  }

  // Her effects come from her last sip alone, and she starts each cellar with none.
  claim if @hourglass_left != before.hourglass_left or @depth != before.depth {
    @is_at_entrance()
  } else if not is_refused and action is :sip(potion) {
    every effect: Effect {
      @apprentice.is_under(effect) == @lab.law.gives(potion, effect)
    }
  } else {
    @apprentice.effects == before.apprentice.effects or @apprentice.effects.is_empty()
  }

  // The only way on is by the stairs.
  claim if @depth != before.depth or (@ending == :won and before.ending is none) {
    before.destination(action) == before.cellar.stairs and before.cellar.wine is none
  }

  // A trial can't be taken back, and any other turn keeps the game as it found it.
  claim if not is_refused {
    if action.tried() is none {
      @last_turn is :began_at(snapshot) and identical(snapshot.value, before.snapshot())
    } else {
      @last_turn is :trial
    }
  }

  @news.clear()
  if @refusal(action) is some(reason) { return @news.push(:refused(reason)) }

  // Clearing the news changed nothing that these read.
  prove @destination(action) == before.destination(action)
  prove @worked_fixture(action) == before.worked_fixture(action)
  prove @subject_of(action) == before.subject_of(action)

  @last_turn = @last_turn_after(action)
  @carry_out(action)
  @end_turn()
}

// Ends the expedition as lost. It isn't an action, since it takes no turn.
pub fn Game.give_up(edit self) {
  claim identical(self, Game { ..old self, ending: (old @ending) else :lost })

  if @ending is none { @ending = :lost }
}

// Its claims are those of `act`, as they stand before the creatures move and she may faint.
fn Game.carry_out(edit self, action: Action) {
  claim if action is :turn_hourglass {
    @hourglass_left < old @hourglass_left and @depth == old @depth and @is_as_on_arrival()
  } else {
    @hourglass_left == old @hourglass_left
      and has_moved(old @satchel, @satchel, action, (old self).bottle_found(action))
      and if @depth == old @depth {
        is_stock_after(old self, action, @cellar)
      } else {
        @is_as_on_arrival()
      }
  }

  claim if @depth == old @depth { identical(@satchel_on_arrival, old @satchel_on_arrival) }

  claim if action.tried() is some(potion) {
    (old self).subject_of(action) is some(subject)
      and has_tried(old self, self, subject, potion)
      and trials_in(@news) == trials_in(old @news) + @trials.last_items(1)
  } else {
    identical(@lab.notebook, old @lab.notebook)
      and @trials == old @trials
      and trials_in(@news) == trials_in(old @news)
  }

  claim if action is :turn_hourglass or @depth != old @depth {
    @is_at_entrance()
  } else {
    has_same_map(@cellar, old @cellar)
      and @apprentice.at == ((old self).destination(action) else old @apprentice.at)
      and if action is :sip(potion) {
        @apprentice.turns_left != 1 and every effect: Effect {
          @apprentice.is_under(effect) == @lab.law.gives(potion, effect)
        }
      } else {
        @apprentice.effects == old @apprentice.effects
      }
  }

  claim if @depth != old @depth or @ending != old @ending {
    (old self).destination(action) == old @cellar.stairs
  }

  match action {
    :wait => {}
    :walk(direction) => @walk(direction)
    :sip(potion) => @sip(potion)
    :splash(potion) => @splash(potion)
    :pour(potion) => @pour(potion)
    :mix(a, b, pairing) => @mix(a, b, pairing)
    :turn_hourglass => @turn_hourglass()
  }
}

fn Game.walk(edit self, direction: Direction) {
  claim has_moved(
    old @satchel,
    @satchel,
    :walk(direction),
    (old self).bottle_found(:walk(direction)),
  )
  claim if @depth == old @depth {
    is_stock_after(old self, :walk(direction), @cellar)
  } else {
    @is_as_on_arrival()
  }

  point = @apprentice.at.toward(direction)
  if @cellar.find_creature(point) is some(index) {
    // Changing places would put the creature in the barrier.
    if not @apprentice.is_under(:shrinking) or @is_in_barrier() { return @swat(index) }
    @cellar.creatures[index].at = @apprentice.at
    @news.push(:slipped_past(@cellar.creatures[index].species))
  }

  @apprentice.at = point
  if @cellar.bottles.swap_remove(point) is some(bottle) { @pick_up(bottle) }
  if @cellar.wine == point {
    @cellar.wine = none
    @news.push(:found_wine)
  }

  if point == @cellar.stairs { @take_stairs() }
}

fn Game.swat(edit self, index: Size) {
  @cellar.creatures[index].wound(@apprentice.swat_damage())
  @news.push(:swatted(@cellar.creatures[index]))
}

fn Game.pick_up(edit self, bottle: Bottle) {
  @satchel.pick_up(bottle)
  @news.push(:found(bottle))
}

fn Game.take_stairs(edit self) {
  if @depth + 1 == @cellars.size {
    @ending = :won
    return
  }

  @depth += 1
  @apprentice.heal(hearts_from_stairs)
  @satchel_on_arrival = @satchel
  @enter_cellar()
  @news.push(:arrived(@depth))
}

// Puts every dose back where it was when she arrived. Only the notebook and her map remember.
fn Game.turn_hourglass(edit self) {
  explored = @cellar.explored
  @hourglass_left -= 1
  @satchel = @satchel_on_arrival
  @apprentice.hearts = max_hearts
  @enter_cellar()
  @cellar.explored = explored
  @news.push(:went_back)
}

fn Game.enter_cellar(edit self) {
  @cellar = @cellars[@depth]
  @apprentice = Apprentice { at: @cellar.entrance, hearts: @apprentice.hearts }
}

// Uses a dose on the subject, and returns the effects that showed.
fn Game.try_on(edit self, subject: Subject, potion: Potion) -> List<Effect> {
  claim has_tried(old self, self, subject, potion)
  claim trials_in(@news) == trials_in(old @news) + @trials.last_items(1)
  claim @satchel.doses_found == old @satchel.doses_found
    and @satchel.doses_used == old @satchel.doses_used + 1
  claim every other: Potion {
    @satchel.doses_of(other) == (old @satchel).doses_of(other) - one_if(other == potion)
  }

  claim every effect: Effect {
    result.has(effect) == (subject.watched().has(effect.changes) and @lab.law.gives(potion, effect))
  }

  earlier = @lab.notebook
  observation = @lab.try_dose(edit @satchel, potion, subject.watched())
  others = @satchel.bottles().map(bottle => bottle.potion).filter(other => other != potion)
  trial = Trial { subject, observation, lesson: @lab.notebook.lesson_since(earlier, others) }
  @trials.push(trial)
  @news.push(:tried(trial))
  observation.seen
}

fn Game.sip(edit self, potion: Potion) {
  effects = @try_on(:apprentice, potion)
  @apprentice.drink(effects)
}

fn Game.splash(edit self, potion: Potion) {
  claim every other in 0..(old @cellar.creatures).size {
    (old self).splash_target() == other
      or @cellar.creatures.get(other) == (old @cellar.creatures)[other]
  }

  index = @splash_target() else panic("a splash at nothing is refused")
  effects = @try_on(:creature(@cellar.creatures[index].species), potion)
  @cellar.creatures[index].undergo(effects)
}

fn Game.pour(edit self, potion: Potion) {
  claim has_moved(old @satchel, @satchel, :pour(potion), (old self).bottle_found(:pour(potion)))
  claim is_stock_after(old self, :pour(potion), @cellar)

  at = @fixture_in_reach() else panic("a pour on nothing is refused")
  effects = @try_on(:fixture(@cellar.fixtures[at].kind), potion)
  prove (old self).worked_fixture(:pour(potion))
    == if effects.any(effect => is_worked_by(@cellar.fixtures[at].kind, effect)) {
      at
    } else {
      none
    }

  reward = @cellar.fixtures[at].undergo(effects) else return
  @news.push(:rewarded(reward))
  match reward {
    :meal => @apprentice.heal(hearts_from_meal)
    :light => @cellar.reveal_all()
    :bottle(bottle) => @pick_up(bottle)
  }
}

fn Game.mix(edit self, a: Potion, b: Potion, pairing: Pairing) {
  (first, second) = @satchel.mix(a, b, pairing)
  @news.push(:mixed(first, second))
}

fn Game.end_turn(edit self) {
  claim @hourglass_left <= old @hourglass_left
  claim if @hourglass_left == old @hourglass_left {
    identical(@satchel, old @satchel)
      and identical(@cellar.bottles, old @cellar.bottles)
      and identical(@cellar.fixtures, old @cellar.fixtures)
  } else {
    @news.has(:fainted) and @is_as_on_arrival()
  }

  claim if @hourglass_left == old @hourglass_left {
    has_same_map(@cellar, old @cellar)
      and @apprentice.at == old @apprentice.at
      and (@apprentice.effects == old @apprentice.effects
        or (@apprentice.effects.is_empty()
          and old @apprentice.turns_left == 1
          and not @is_in_barrier()))
  } else {
    @is_at_entrance()
  }

  claim @ending == old @ending or @ending == :lost

  @turn += 1
  @cellar.creatures.retain(creature => not creature.is_gone())
  @move_creatures()
  if @apprentice.is_under(:heaviness) { @move_creatures() }
  for edit creature in @cellar.creatures { creature.pass_turn() }
  if @apprentice.pass_turn(@is_in_barrier()) { @news.push(:wore_off) }
  if @apprentice.hearts == 0 { @faint() }
  @look_around()
}

fn Game.faint(edit self) {
  @news.push(:fainted)
  if @hourglass_left == 0 { @ending = :lost } else { @turn_hourglass() }
}

fn Game.move_creatures(edit self) {
  scent = if @apprentice.is_under(:gloom) {
    Map<Point, Int>()
  } else {
    distances(@apprentice.at, point => @cellar.is_walkable(point))
  }

  for index in 0..@cellar.creatures.size {
    creature = @cellar.creatures[index]
    intent = creature.decide(edit @rng, scent, point => {
      @cellar.is_walkable(point)
        and point != @apprentice.at
        and @cellar.find_creature(point) is none
    })

    match intent {
      :rest => {}
      :step(point) => @cellar.creatures[index].at = point
      :attack if @rng.chance(bite_chance) => {
        @apprentice.hurt(creature.bite())
        @news.push(:bitten_by(creature.species))
      }
      :attack => @news.push(:missed_by(creature.species))
    }
  }
}

fn Game.look_around(edit self) { @cellar.explored.add_all(@in_sight()) }
