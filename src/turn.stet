// What happens in a turn that `Game.act` hasn't refused: her action, and then the creatures' moves.
part of game

const hearts_from_stairs = 2
const hearts_from_meal = 3
const bite_chance = 0.6

// Its claims are those of `act`, as they stand before the creatures move and she may faint.
fn Game.carry_out(edit self, action: Action) {
  claim if action is :turn_hourglass {
    @hourglass_left < old @hourglass_left and @depth == old @depth and @is_as_on_arrival()
  } else {
    @hourglass_left == old @hourglass_left
      and has_moved(old @satchel, @satchel, action, (old self).bottle_found(action))
      and if @depth == old @depth {
        is_stock_after(old self, action, @cellar)
      } else {
        @is_as_on_arrival()
      }
  }

  claim if @depth == old @depth { identical(@satchel_on_arrival, old @satchel_on_arrival) }

  claim if action.tried() is some(potion) {
    (old self).subject_of(action) is some(subject)
      and has_tried(old self, self, subject, potion)
      and trials_in(@news) == trials_in(old @news) + @trials.last_items(1)
  } else {
    identical(@lab.notebook, old @lab.notebook)
      and @trials == old @trials
      and trials_in(@news) == trials_in(old @news)
  }

  claim if action is :turn_hourglass or @depth != old @depth {
    @is_at_entrance()
  } else {
    has_same_map(@cellar, old @cellar)
      and @apprentice.at == ((old self).destination(action) else old @apprentice.at)
      and if action is :sip(potion) {
        @apprentice.turns_left != 1 and every effect: Effect {
          @apprentice.is_under(effect) == @lab.law.gives(potion, effect)
        }
      } else {
        @apprentice.effects == old @apprentice.effects
      }
  }

  claim if @depth != old @depth or @ending != old @ending {
    (old self).destination(action) == old @cellar.stairs
  }

  match action {
    :wait => {}
    :walk(direction) => @walk(direction)
    :sip(potion) => @sip(potion)
    :splash(potion) => @splash(potion)
    :pour(potion) => @pour(potion)
    :mix(a, b, pairing) => @mix(a, b, pairing)
    :turn_hourglass => @turn_hourglass()
  }
}

fn Game.walk(edit self, direction: Direction) {
  claim has_moved(
    old @satchel,
    @satchel,
    :walk(direction),
    (old self).bottle_found(:walk(direction)),
  )
  claim if @depth == old @depth {
    is_stock_after(old self, :walk(direction), @cellar)
  } else {
    @is_as_on_arrival()
  }

  point = @apprentice.at.toward(direction)
  if @cellar.find_creature(point) is some(index) {
    // Changing places would put the creature in the barrier.
    if not @apprentice.is_under(:shrinking) or @is_in_barrier() { return @swat(index) }
    @cellar.creatures[index].at = @apprentice.at
    @news.push(:slipped_past(@cellar.creatures[index].species))
  }

  @apprentice.at = point
  if @cellar.bottles.swap_remove(point) is some(bottle) { @pick_up(bottle) }
  if @cellar.wine == point {
    @cellar.wine = none
    @news.push(:found_wine)
  }

  if point == @cellar.stairs { @take_stairs() }
}

fn Game.swat(edit self, index: Size) {
  @cellar.creatures[index].wound(@apprentice.swat_damage())
  @news.push(:swatted(@cellar.creatures[index]))
}

fn Game.pick_up(edit self, bottle: Bottle) {
  @satchel.pick_up(bottle)
  @news.push(:found(bottle))
}

fn Game.take_stairs(edit self) {
  if @depth + 1 == @cellars.size {
    @ending = :won
    return
  }

  @depth += 1
  @apprentice.heal(hearts_from_stairs)
  @satchel_on_arrival = @satchel
  @enter_cellar()
  @news.push(:arrived(@depth))
}

// Puts every dose back where it was when she arrived. Only the notebook and her map remember.
fn Game.turn_hourglass(edit self) {
  explored = @cellar.explored
  @hourglass_left -= 1
  @satchel = @satchel_on_arrival
  @apprentice.hearts = max_hearts
  @enter_cellar()
  @cellar.explored = explored
  @news.push(:went_back)
}

fn Game.enter_cellar(edit self) {
  @cellar = @cellars[@depth]
  @apprentice = Apprentice { at: @cellar.entrance, hearts: @apprentice.hearts }
}

// Uses a dose on the subject, and returns the effects that showed.
fn Game.try_on(edit self, subject: Subject, potion: Potion) -> List<Effect> {
  claim has_tried(old self, self, subject, potion)
  claim trials_in(@news) == trials_in(old @news) + @trials.last_items(1)
  claim @satchel.doses_found == old @satchel.doses_found
    and @satchel.doses_used == old @satchel.doses_used + 1
  claim every other: Potion {
    @satchel.doses_of(other) == (old @satchel).doses_of(other) - one_if(other == potion)
  }

  claim every effect: Effect {
    result.has(effect) == (subject.watched().has(effect.changes) and @lab.law.gives(potion, effect))
  }

  earlier = @lab.notebook
  observation = @lab.try_dose(edit @satchel, potion, subject.watched())
  others = @satchel.potions().filter(other => other != potion)
  trial = Trial { subject, observation, lesson: @lab.notebook.lesson_since(earlier, others) }
  @trials.push(trial)
  @news.push(:tried(trial))
  observation.seen
}

fn Game.sip(edit self, potion: Potion) {
  effects = @try_on(:apprentice, potion)
  @apprentice.drink(effects)
}

fn Game.splash(edit self, potion: Potion) {
  claim every other in 0..(old @cellar.creatures).size {
    (old self).splash_target() == other
      or @cellar.creatures.get(other) == (old @cellar.creatures)[other]
  }

  index = @splash_target() else panic("a splash at nothing is refused")
  effects = @try_on(:creature(@cellar.creatures[index].species), potion)
  @cellar.creatures[index].undergo(effects)
}

fn Game.pour(edit self, potion: Potion) {
  claim has_moved(old @satchel, @satchel, :pour(potion), (old self).bottle_found(:pour(potion)))
  claim is_stock_after(old self, :pour(potion), @cellar)

  at = @fixture_in_reach() else panic("a pour on nothing is refused")
  effects = @try_on(:fixture(@cellar.fixtures[at].kind), potion)
  prove (old self).worked_fixture(:pour(potion))
    == if effects.any(effect => is_worked_by(@cellar.fixtures[at].kind, effect)) {
      at
    } else {
      none
    }

  reward = @cellar.fixtures[at].undergo(effects) else return
  @news.push(:rewarded(reward))
  match reward {
    :meal => @apprentice.heal(hearts_from_meal)
    :light => @cellar.reveal_all()
    :bottle(bottle) => @pick_up(bottle)
  }
}

fn Game.mix(edit self, a: Potion, b: Potion, pairing: Pairing) {
  (first, second) = @satchel.mix(a, b, pairing)
  @news.push(:mixed(first, second))
}

fn Game.end_turn(edit self) {
  claim @hourglass_left <= old @hourglass_left
  claim if @hourglass_left == old @hourglass_left {
    identical(@satchel, old @satchel)
      and identical(@cellar.bottles, old @cellar.bottles)
      and identical(@cellar.fixtures, old @cellar.fixtures)
  } else {
    @news.has(:fainted) and @is_as_on_arrival()
  }

  claim if @hourglass_left == old @hourglass_left {
    has_same_map(@cellar, old @cellar)
      and @apprentice.at == old @apprentice.at
      and (@apprentice.effects == old @apprentice.effects
        or (@apprentice.effects.is_empty()
          and old @apprentice.turns_left == 1
          and not @is_in_barrier()))
  } else {
    @is_at_entrance()
  }

  claim @ending == old @ending or @ending == :lost

  @turn += 1
  @cellar.creatures.retain(creature => not creature.is_gone())
  @move_creatures()
  if @apprentice.is_under(:heaviness) { @move_creatures() }
  for edit creature in @cellar.creatures { creature.pass_turn() }
  if @apprentice.pass_turn(@is_in_barrier()) { @news.push(:wore_off) }
  if @apprentice.hearts == 0 { @faint() }
  @look_around()
}

fn Game.faint(edit self) {
  @news.push(:fainted)
  if @hourglass_left == 0 { @ending = :lost } else { @turn_hourglass() }
}

fn Game.move_creatures(edit self) {
  scent = if @apprentice.is_under(:gloom) {
    Map<Point, Int>()
  } else {
    distances(@apprentice.at, point => @cellar.is_walkable(point))
  }

  for index in 0..@cellar.creatures.size {
    creature = @cellar.creatures[index]
    intent = creature.decide(edit @rng, scent, point => {
      @cellar.is_walkable(point)
        and point != @apprentice.at
        and @cellar.find_creature(point) is none
    })

    match intent {
      :rest => {}
      :step(point) => @cellar.creatures[index].at = point
      :attack if @rng.chance(bite_chance) => {
        @apprentice.hurt(creature.bite())
        @news.push(:bitten_by(creature.species))
      }
      :attack => @news.push(:missed_by(creature.species))
    }
  }
}

fn Game.look_around(edit self) { @cellar.explored.add_all(@in_sight()) }
