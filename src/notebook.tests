import random
import ./law { Trait }

fn Notebook.sip(edit self, a: Ingredient, b: Ingredient, seen: [Effect]) {
  @record(Observation { potion: Potion.of(a, b), watched: Trait.all, seen })
}

test "a new notebook allows everything" {
  notebook = Notebook.new()
  expect all_guesses().size == (8 + 28) * 8 + 28
  expect all_guesses().all(guess => notebook.verdict(guess) == :possible)
}

test "a sip tells you about bottles that you haven't opened" {
  var notebook = Notebook.new()
  notebook.sip(:clove, :mint, [:floating, :heat])
  expect notebook.theory_count() == 2 * 720
  expect notebook.candidates(:clove) == [:floating, :heat]
  expect notebook.forecast(Potion.of(:honey, :anise), :ruled_out) == [:floating, :heat]

  notebook.sip(:clove, :honey, [:floating, :gloom])
  expect notebook.known_effect(:mint) == :heat and notebook.known_effect(:anise) is none
  expect notebook.forecast(Potion.of(:mint, :honey), :certain) == [:gloom, :heat]
}

test "a potion that does nothing holds opposites" {
  var notebook = Notebook.new()
  notebook.sip(:clove, :mint, [])
  expect notebook.candidates(:clove) == Effect.all

  notebook.sip(:clove, :honey, [:heaviness, :frost])
  notebook.sip(:honey, :anise, [:glowing, :frost])
  expect notebook.known_effect(:mint) == :floating
}

test "an effect that didn't show isn't ruled out if it may have been canceled" {
  var notebook = Notebook.new()
  notebook.record(Observation { potion: Potion.of(:clove, :mint), watched: [:weight], seen: [] })
  expect notebook.candidates(:clove) == Effect.all
  expect notebook.forecast(Potion.of(:clove, :mint), :ruled_out) == [:floating, :heaviness]
}

test "a potion can surely hurt before she knows whether it has heat or frost" {
  var notebook = Notebook.new()
  notebook.sip(:clove, :mint, [:floating, :gloom])
  notebook.sip(:honey, :lemon, [:heaviness, :growth])
  notebook.sip(:pepper, :brine, [:shrinking, :glowing])

  potion = Potion.of(:clove, :anise)
  expect notebook.verdict(:potion_gives(potion, each(Effect.heat, Effect.frost))) == :possible
  expect notebook.verdict(:potion_hurts(potion)) == :certain
  expect notebook.verdict(:potion_hurts(Potion.of(:garlic, :anise))) == :ruled_out
}

test "seeing the same thing twice changes nothing" {
  var notebook = Notebook.new()
  for _ in 0..2 { notebook.sip(:clove, :mint, [:floating, :heat]) }
  expect notebook.theory_count() == 2 * 720
}

test "trying everything leaves just the truth, which is never doubted on the way" {
  var rng = random.new(each(0..4)), notebook = Notebook.new()
  law = Law.draw(edit rng)
  var trials =
    potions_of(Ingredient.all).flat_map(potion => Trait.all.map(watched => (potion, watched)))
  rng.shuffle(edit trials)
  for (potion, watched) in trials {
    notebook.record(law.observe(potion, [watched]))
    for guess in all_guesses() {
      expect notebook.verdict(guess) != if guess.is_true_in(law) { :ruled_out } else { :certain }
    }
  }

  expect notebook.theories.value == [law]
}

test "a lesson lists only what's new" {
  var notebook = Notebook.new()
  notebook.sip(:clove, :mint, [:floating, :heat])
  earlier = notebook
  notebook.sip(:clove, :honey, [:floating, :gloom])

  expect notebook.lesson_since(earlier, [Potion.of(:clove, :mint), Potion.of(:mint, :anise)])
    == Lesson {
      theories_before: 1440,
      theories_after: 120,
      identified: [(:clove, :floating), (:honey, :gloom), (:mint, :heat)],
      clearer: [Potion.of(:mint, :anise)],
    }

  expect notebook.lesson_since(notebook, []).identified.is_empty()
}
