// The terms that the claims in game.stet and turn.stet use. None of this is built into the program.
part of game

spec fn one_if(condition: Bool) -> Int {
  if condition { 1 } else { 0 }
}

// Who or what the action tries a potion on.
spec fn Game.subject_of(self, action: Action) -> Subject? {
  match action {
    :sip(_) => :apprentice
    :splash(_) => :creature((try @cellar.creatures.get(try @splash_target())).species)
    :pour(_) => :fixture((try @cellar.fixtures.get(try @fixture_in_reach())).kind)
    :walk(_) | :wait | :mix(_, _, _) | :turn_hourglass => none
  }
}

// Of two creatures in sight, a splash wouldn't pass over this one for the other.
spec fn Game.is_splashed_first(self, index: Int, other: Int) -> Bool {
  (some(a), some(b)) =
    (@cellar.creatures.get(index), @cellar.creatures.get(other)) else return false
  her = @apprentice.at
  lead = (b.at.x - her.x).abs()
    + (b.at.y - her.y).abs()
    - (a.at.x - her.x).abs()
    - (a.at.y - her.y).abs()
  if lead != 0 { return lead > 0 }
  if (a.stunned_turns == 0) != (b.stunned_turns == 0) {
    a.stunned_turns == 0
  } else {
    index <= other
  }
}

// The doses of a potion that the action makes, less those that it takes.
spec fn change_in(action: Action, potion: Potion) -> Int {
  if action is :mix(a, b, pairing) and a.can_mix_with(b) {
    (first, second) = mix(a, b, pairing)
    one_if(potion == first) + one_if(potion == second) - one_if(potion == a) - one_if(potion == b)
  } else {
    -one_if(action.tried() == potion)
  }
}

// The square that she steps onto, if the action is a step and not a swat.
spec fn Game.destination(self, action: Action) -> Point? {
  :walk(direction) = action else return none
  next = @apprentice.at.toward(direction)
  slips_past = @apprentice.is_under(:shrinking) and not @is_in_barrier()
  if slips_past or @cellar.find_creature(next) is none { next } else { none }
}

// Where the object stands that she pours on, if the potion has an effect that works it.
spec fn Game.worked_fixture(self, action: Action) -> Point? {
  :pour(potion) = action else return none
  at = try @fixture_in_reach()
  kind = (try @cellar.fixtures.get(at)).kind
  works = any effect: Effect {
    @lab.law.gives(potion, effect) and is_worked_by(kind, effect)
  }

  if works { at } else { none }
}

// The bottle that she steps on, or that's in the strongbox that she opens.
spec fn Game.bottle_found(self, action: Action) -> Bottle? {
  if @destination(action) is some(at) { return @cellar.bottles.get(at) }
  fixture = try @cellar.fixtures.get(try @worked_fixture(action))
  if fixture.reward is some(:bottle(bottle)) { bottle } else { none }
}

// Just the action's doses, and those of the bottle that was `found`, have left or entered the
// satchel.
spec fn has_moved(before: Satchel, after: Satchel, action: Action, found: Bottle?) -> Bool {
  opaque
  doses = found?.doses else 0
  after.doses_found == before.doses_found + doses
    and after.doses_used == before.doses_used + one_if(action.tried() is not none)
    and every potion: Potion {
      after.doses_of(potion)
        == before.doses_of(potion)
          + change_in(action, potion)
          + if found?.potion == potion { doses } else { 0 }
    }
}

// The cellar loses the bottle that she steps on and the reward that she wins, and keeps the rest.
spec fn is_stock_after(before: Game, action: Action, cellar: Cellar) -> Bool {
  every at: Point {
    bottle = if before.destination(action) == at { none } else { before.cellar.bottles.get(at) }
    fixture = before.cellar.fixtures.get(at)
    reward = if before.worked_fixture(action) == at { none } else { fixture?.reward }
    cellar.bottles.get(at) == bottle
      and cellar.fixtures.get(at)?.kind == fixture?.kind
      and cellar.fixtures.get(at)?.reward == reward
  }
}

spec fn Game.is_as_on_arrival(self) -> Bool {
  identical(@satchel, @satchel_on_arrival)
    and @cellars.get(@depth) is some(generated)
    and identical(@cellar.bottles, generated.bottles)
    and identical(@cellar.fixtures, generated.fixtures)
}

spec fn doses_lying_in(cellar: Cellar) -> Int {
  cellar.bottles.values().sum(bottle => bottle.doses)
    + cellar.fixtures.values()
      .sum(fixture => if fixture.reward is some(:bottle(bottle)) { bottle.doses } else { 0 })
}

// Each dose that she had found when she arrived, or that was put in this cellar, has been found or
// is still lying here. The satchel's own claim says that a dose that was found is carried or used.
spec fn Snapshot.has_every_dose(self, cellars: [Cellar]) -> Bool {
  cellars.get(@depth) is some(generated)
    and @satchel.doses_found + doses_lying_in(@cellar)
      == @satchel_on_arrival.doses_found + doses_lying_in(generated)
}

// The doses add up now, and would if she took back her last turn.
spec fn Game.has_every_dose(self) -> Bool {
  @snapshot().has_every_dose(@cellars.value)
    and if @last_turn is :began_at(snapshot) {
      snapshot.has_every_dose(@cellars.value)
    } else {
      true
    }
}

// One trial has been added. It's what the law gives for this potion on this subject, and it names
// the ingredients that it identified.
spec fn has_tried(before: Game, after: Game, subject: Subject, potion: Potion) -> Bool {
  trial = after.trials.last() else return false
  after.trials == before.trials + [trial]
    and after.lab.notebook.observations == before.lab.notebook.observations + [trial.observation]
    and trial.subject == subject
    and trial.observation.potion == potion
    and trial.observation.watched == subject.watched()
    and every effect: Effect {
      trial.observation.seen.has(effect)
        == (subject.watched().has(effect.changes) and before.lab.law.gives(potion, effect))
    }
    and names_what_was_identified(trial.lesson, before.lab.notebook, after.lab.notebook)
}

// The trials that the log will tell of.
spec fn trials_in(news: [Event]) -> [Trial] {
  news.flat_map(event => if event is :tried(trial) { [trial] } else { [] })
}

spec fn has_same_map(a: Cellar, b: Cellar) -> Bool {
  identical(a.plan, b.plan) and a.stairs == b.stairs and a.needs == b.needs
}

spec fn Game.may_be_here(self) -> Bool {
  tile = @cellar.plan.tile(@apprentice.at)
  tile != :wall and if tile.needs is some(effect) { @apprentice.is_under(effect) } else { true }
}

spec fn Game.is_at_entrance(self) -> Bool {
  @cellars.get(@depth) is some(generated)
    and has_same_map(@cellar, generated)
    and @apprentice.at == generated.entrance
    and @apprentice.effects.is_empty()
}

// The game once she has done this, since a claim can't call a method that edits.
pub fn after(take game: Game, action: Action) -> Game {
  game.act(action)
  game
}
