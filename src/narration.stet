// Puts the game's events, and every refusal, into words.
import extra/tui { Run }
import ./action { Refusal }
import ./chart { Place }
import ./event { Event, Subject, Trial }
import ./fixture { Fixture, FixtureKind, Reward }
import ./game { Game }
import ./journey { Halt }
import ./law { Effect }
import ./menu { Obstacle }
import ./notebook { Lesson }
import ./plan { Tile }
import ./potion { Potion }
import ./styles { bad, faint, good, heading, insight, plain }

pub const cellar_names = [
  "The Root Cellar",
  "The Pickling Vaults",
  "The Failed Experiments",
  "The Very Failed Experiments",
  "The Wine Cellar",
]

const arrivals = [
  "\"Just fetch a bottle of the red,\" said the wizard. The door has locked behind you, and nothing down here has a label. (The arrows walk, and ? explains the rest.)",
  "The air stings of vinegar. What you need is here, but it shares a bottle with its opposite. Mixing could free it.",
  "Scorch marks, and small sticky footprints. One sip will have to do two things at once.",
  "The wizard has chalked NO on the wall, and underlined it. Both of the things that you need have been canceled.",
  "Dust, oak and cobwebs: the wine at last. The two bottles that you need won't mix, unless a third one helps.",
]

// Joins words as in "a, b and c".
fn listed(words: [Text]) -> Text {
  last = words.last() else return ""
  if words.size == 1 { last } else { "{words[..words.size - 1].join(", ")} and {last}" }
}

pub fn effect_list(effects: [Effect]) -> Text { listed(effects.map(effect => "{effect.name}")) }

fn potion_name(potion: Potion) -> Run {
  Run { text: "{potion.color().name} {potion.recipe()}", style: styles.of_color(potion.color()) }
}

fn say(text: Str) -> Run { Run { text, style: plain } }

pub fn aside(text: Str) -> List<Run> { [Run { text, style: plain }] }

// Tells what the latest action led to, as one paragraph.
pub fn tell_news(game: Game) -> List<Run> { game.news.flat_map(event => tell(event) + [say(" ")]) }

fn tell(event: Event) -> List<Run> {
  match event {
    // Saying so at each bump into a wall would push the useful lines off the screen.
    :refused(:blocked(:wall)) => []
    :refused(reason) => aside(excuse(reason))
    :arrived(depth) => [Run { text: arrivals[depth], style: heading }]
    :found(bottle) => [
      say("You find {bottle.doses.with_noun("dose", "doses")} of something "),
      Run { text: bottle.potion.color().name, style: styles.of_color(bottle.potion.color()) },
      say(" that smells of {bottle.potion.smell()}."),
    ]
    :tried(trial) =>
      tell_trial(trial) + [Run { text: " {tell_lesson(trial.lesson)}", style: insight }]
    :mixed(first, second) => [
      say("You swirl two doses together, and they part as one of "),
      potion_name(first),
      say(" and one of "),
      potion_name(second),
      say("."),
    ]
    :rewarded(reward) => [Run { text: cheer(reward), style: good }]
    :swatted(creature) if creature.is_gone() => [
      say("You swat the {creature.species.title}, and it runs off for good."),
    ]
    :swatted(creature) => [say("You swat the {creature.species.title}.")]
    :slipped_past(species) => [say("You scamper under the {species.title}.")]
    :bitten_by(species) => [Run { text: "The {species.title} bites!", style: bad }]
    :missed_by(species) => [say("The {species.title} snaps, and misses.")]
    :found_wine => [
      Run { text: "A bottle with a label! It says WINE. Now for the stairs.", style: insight },
    ]
    :fainted => [Run { text: "You faint.", style: bad }]
    :went_back => [
      Run {
        text: "The hourglass turns, and you've only just arrived. Your notebook remembers.",
        style: heading,
      },
    ]
    :took_back => [say("You take that back.")]
    :wore_off => [say("The potion wears off.")]
  }
}

pub fn excuse(reason: Refusal) -> Text {
  match reason {
    :expedition_over => "The expedition is over."
    :blocked(:chasm) => "You can't see the bottom. You'd have to be floating."
    :blocked(:crack) => "A mouse could get through. You'd have to shrink."
    :blocked(:darkness) => "This darkness eats candle flames. You'd have to be glowing."
    :blocked(_) => "That's solid stone."
    :in_the_way(fixture) => "{describe(fixture)} Press p to pour something on it."
    :too_alike => "Potions that share an ingredient won't mix."
    :no_sand => "The hourglass has no sand left. If you're stuck, q gives up."
    :forgot_wine => "After all this, you aren't going back without the wine."
    :no_dose => "You have none of that."
    :nothing_to_splash => "There's no creature in sight to splash."
    :nothing_to_pour_on => "Stand next to a cauldron, a lantern or a strongbox to pour on it."
    :inside_barrier => "This is no place to change what you are. Get to ordinary floor first."
    :nothing_to_take_back => "There's nothing to take back."
    :trial_is_final => "What's been tried can't be taken back."
  }
}

pub fn explain_obstacle(reason: Obstacle) -> Text {
  match reason {
    :empty_satchel => "Your satchel is empty."
    :nothing_to_mix => "To mix, you need two bottles with no ingredient in common."
    :no_places => "There's no place on your map to go to yet."
    :refused(refusal) => excuse(refusal)
  }
}

pub fn explain_halt(reason: Halt) -> Text {
  match reason {
    :inside_barrier => "Step out of the barrier first, or press g."
    :nothing_to_explore => "There's nothing more to explore on this side."
    :already_there(place) => "You're already at the {place_name(place)}."
    :no_way(place) => "There's no way to the {place_name(place)} yet."
    :threatened_by(species) => "Not with the {species.title} right beside you."
    :blocked_by(species) => "The {species.title} is in the way."
  }
}

fn describe(fixture: Fixture) -> Str {
  if fixture.reward is none {
    return "It has nothing more to give, but it's still good for tests."
  }

  match fixture.kind {
    :cauldron => "A cauldron of cold stew, which would do you good if it were hot."
    :lantern => "An unlit lantern, big enough to light the whole cellar."
    :strongbox => "A strongbox that clinks. Its lock only fits because it's exactly this size."
  }
}

table cheer(reward: Reward) -> Str {
  :meal      => "You eat the hot stew, and feel better."
  :light     => "Its light creeps through the whole cellar."
  :bottle(_) => "The lock drops off."
}

pub fn place_name(place: Place) -> Str {
  match place {
    :stairs => "stairs"
    :wine => "wine"
    :barrier => "barrier"
    :fixture(kind) => kind.name
  }
}

pub fn subject_name(subject: Subject) -> Text {
  match subject {
    :apprentice => "yourself"
    :creature(species) => "the {species.title}"
    :fixture(kind) => "the {kind.name}"
  }
}

// Lists the effects that would show on a subject.
pub fn visible_effects(subject: Subject) -> Text {
  effect_list(Effect.all.filter(effect => subject.watched().has(effect.changes)))
}

table change_in_object(effect: Effect) -> Str {
  :floating  => "It hovers for a moment"
  :heaviness => "The flagstone cracks under it"
  :shrinking => "It dwindles with a squeak"
  :growth    => "It swells and creaks"
  :glowing   => "It lights up"
  :gloom     => "It goes black as soot"
  :heat      => "It sizzles"
  :frost     => "It sprouts icicles"
}

table change_in_creature(effect: Effect) -> Str {
  :floating  => "It drifts away into the rafters"
  :heaviness => "It's pinned to the floor"
  :shrinking => "It drops between two flagstones"
  :growth    => "Oh dear, it's twice the size"
  :glowing   => "It shines, and dazzles itself"
  :gloom     => "It's lost in its own shadow"
  :heat      => "It bolts, trailing steam"
  :frost     => "It freezes solid"
}

table feeling(effect: Effect) -> Str {
  :floating  => "Your feet leave the floor"
  :heaviness => "Your legs turn to lead"
  :shrinking => "Your hat drops over you like a tent"
  :growth    => "Your head meets the ceiling"
  :glowing   => "You shine like a lamp"
  :gloom     => "Shadows wrap you up"
  :heat      => "It scalds you all the way down"
  :frost     => "It freezes your teeth"
}

fn reaction(subject: Subject, effect: Effect) -> Str {
  match subject {
    :apprentice => feeling(effect)
    :creature(_) => change_in_creature(effect)
    :fixture(_) => change_in_object(effect)
  }
}

fn tell_trial(trial: Trial) -> List<Run> {
  (subject, seen) = (trial.subject, trial.observation.seen)
  opening = match subject {
    :apprentice => "You sip the "
    :creature(_) => "You splash the "
    :fixture(_) => "You pour the "
  }

  target = if subject is :apprentice { "" } else { " on {subject_name(subject)}" }
  outcome = if not seen.is_empty() {
    seen.map(effect => "{reaction(subject, effect)} ({effect.name}).").join(" ")
  } else if subject is :apprentice {
    "Nothing at all: its ingredients must cancel."
  } else {
    "No change in its {subject.watched().map(watched => watched.name).join(" or ")}."
  }

  [say(opening), potion_name(trial.observation.potion), say("{target}. {outcome}")]
}

fn tell_lesson(lesson: Lesson) -> Text {
  dropped = lesson.theories_before - lesson.theories_after
  if dropped == 0 { return "You knew that already." }

  var text = if lesson.identified.is_empty() {
    "You cross out {dropped.with_commas()} {if dropped == 1 { "theory" } else { "theories" }}."
  } else {
    "So {listed(lesson.identified.map(((ingredient, effect)) => "{ingredient.name} is {effect.name}"))}!"
  }

  if not lesson.clearer.is_empty() {
    text.add(
      " That tells you about {lesson.clearer.size.with_noun("other bottle", "other bottles")}."
    )
  }

  text
}
