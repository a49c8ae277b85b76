// What anyone can tell about a potion without opening it: its two ingredients, and the color and
// smell that they give it. What the ingredients do is in law.stet.

pub type Pigment = red | yellow | blue | white

// The apprentice names each ingredient after its smell.
pub table Ingredient | pigment: Pigment {
  clove              | :red
  pepper             | :red
  honey              | :yellow
  lemon              | :yellow
  mint               | :blue
  brine              | :blue
  garlic             | :white
  anise              | :white
}

pub type Color = crimson | gold | indigo | milky | orange | violet | green | pink | cream | azure

table blend(a: Pigment, b: Pigment) -> Color {
  :red    | :red    => :crimson
  :red    | :yellow => :orange
  :red    | :blue   => :violet
  :red    | :white  => :pink
  :yellow | :red    => :orange
  :yellow | :yellow => :gold
  :yellow | :blue   => :green
  :yellow | :white  => :cream
  :blue   | :red    => :violet
  :blue   | :yellow => :green
  :blue   | :blue   => :indigo
  :blue   | :white  => :azure
  :white  | :red    => :pink
  :white  | :yellow => :cream
  :white  | :blue   => :azure
  :white  | :white  => :milky
}

// The ingredients are kept in order, so that potions with the same two are equal.
pub data Potion { first: Ingredient, second: Ingredient } where Int(first) < Int(second)

pub fn Potion.of(a: Ingredient, b: Ingredient) -> Potion {
  require a != b

  claim result.has(a) and result.has(b)

  if Int(a) < Int(b) { Potion { first: a, second: b } } else { Potion { first: b, second: a } }
}

// Lists each potion that can be made of these ingredients, once.
pub fn potions_of(ingredients: [Ingredient]) -> List<Potion> {
  claim every potion: Potion {
    result.has(potion) == (ingredients.has(potion.first) and ingredients.has(potion.second))
  }

  var potions = List<Potion>()
  for first in ingredients {
    for second in ingredients {
      if Int(first) < Int(second) { potions.push_unique(Potion { first, second }) }
    }
  }

  potions
}

pub fn Potion.has(self, ingredient: Ingredient) -> Bool {
  @first == ingredient or @second == ingredient
}

pub fn Potion.color(self) -> Color { blend(@first.pigment, @second.pigment) }

pub fn Potion.smell(self) -> Text { "{@first.name} and {@second.name}" }

pub fn Potion.recipe(self) -> Text { "{@first.name}+{@second.name}" }

pub fn Potion.can_mix_with(self, other: Potion) -> Bool {
  not other.has(@first) and not other.has(@second)
}

// Two potions can trade ingredients in two ways. Their first ingredients end up together, or each
// one's first ends up with the other's second.
pub type Pairing = straight | crossed

pub fn mix(a: Potion, b: Potion, pairing: Pairing) -> (Potion, Potion) {
  require a.can_mix_with(b)

  // The same four ingredients come out as went in.
  claim every ingredient: Ingredient {
    (result.0.has(ingredient) or result.1.has(ingredient))
      == (a.has(ingredient) or b.has(ingredient))
  }

  // Both potions are new, and they differ.
  claim result.0 != a and result.0 != b and result.1 != a and result.1 != b
  claim result.0 != result.1

  match pairing {
    :straight => (Potion.of(a.first, b.first), Potion.of(a.second, b.second))
    :crossed => (Potion.of(a.first, b.second), Potion.of(a.second, b.first))
  }
}
