// The menus of bottles and of places: how they're worked, and what they show.
import random { Rng }
import ./app { App }
import ./event { Subject }
import ./openings { first_bottle, nine_bottles, to_the_darkness }
import ./plan
import ./player
import ./reader
import ./screens {
  app_after, bottle_rows_after, expect_menu_keeps_its_word, lines_after, map_row, menu_after,
  screen_after,
}

// Choosing.

test "a sip is chosen from a menu, and narrows the notebook" {
  var app = App.new(1)
  expect screen_after(edit app, "s").contains("Your satchel is empty.")
  expect screen_after(edit app, first_bottle).contains("2 left, 0 used")
  expect screen_after(edit app, "s").contains("It could do anything.")

  text = screen_after(edit app, each("\r", "1", "jk\r"))
  expect text.contains(each("You sip the", "1,440 theories", "1 left, 1 used"))
}

test "leaving a menu, or a number that isn't on it, uses nothing" {
  var app = App.new(1)
  _ = screen_after(edit app, "{first_bottle}s20q")
  expect app.mode == :playing and app.game.satchel.doses_used == 0
}

test "mixing asks for two bottles, and then what to make of them" {
  var app = App.new(1)
  expect screen_after(edit app, "{first_bottle}m").contains("you need two bottles")
  player.collect_bottles(edit app)

  expect screen_after(edit app, "m").contains("Mix which?")
  expect screen_after(edit app, "1").contains("with which?")
  expect screen_after(edit app, "1").contains("To make what?")
  :choosing(:bottles(purpose), _) = app.mode else panic("no menu is open")
  number = each(1..=4)
  wanted = potions_for(app.game, purpose)[number - 1]
  before = app.game.satchel.doses_of(wanted)

  expect screen_after(edit app, "{number}").contains("9 left, 0 used")
  expect app.game.satchel.doses_of(wanted) == before + 1
}

test "the menu of places is worked like the bottle menus" {
  var app = app_after(to_the_darkness), by_number = copy app
  expect menu_after(app, "gjj")[2].trim().starts_with("3 > cauldron")
  expect lines_after(app, "g06oq") == lines_after(app, "")
  _ = screen_after(edit by_number, "g4")
  _ = screen_after(edit app, each("gkk\r", "gjjj\r", "g\x1b[A\x1b[B\x1b[A\x1b[A\r"))
  player.expect_same_game(app.game, by_number.game)

  player.press(edit app, "g\x1b")
  expect app.mode == :playing and app.game.turn == by_number.game.turn
}

// What a menu says of the subject of a trial.

// Lists what she could try a potion on now, with the key for each.
fn subjects_at_hand(game: Game) -> List<(Text, Subject)> {
  var found: List<(Text, Subject)> = [("s", :apprentice)]
  if game.splash_target() is some(index) {
    found.push(("t", :creature(game.cellar.creatures[index].species)))
  }

  if game.fixture_in_reach() is some(at) {
    found.push(("p", :fixture(game.cellar.fixtures[at].kind)))
  }

  found
}

test "pouring says what the object can show, and the notebook's page keeps that" {
  var app = App.new(1)
  expect screen_after(edit app, "{first_bottle}p").contains("Stand next to a cauldron")

  lantern =
    app.game.cellar.fixtures.filter_map((at, it) => if it.kind is :lantern { at } else { none })[0]
  player.walk_to(edit app, lantern.toward(:west))
  expect screen_after(edit app, "l").contains("An unlit lantern")
  expect screen_after(edit app, "p").contains("On the lantern, only glowing, gloom")
  expect screen_after(edit app, "1").contains("You pour the")
  expect screen_after(edit app, "n").contains("on the lantern (light, warmth)")
}

test "splashing says what the creature can show" {
  var app = App.new(1)
  expect screen_after(edit app, "{first_bottle}t").contains("no creature in sight")
  while app.game.splash_target() is none {
    player.step_toward(edit app, app.game.cellar.creatures[0].at)
  }

  expect screen_after(edit app, "t").contains("will show.")
  expect screen_after(edit app, "1").contains("You splash the")
}

test "a menu says what each subject can show, and tries the bottle that she picks on it" {
  var app = App.new(2), tried = Set<Subject>()
  while app.game.ending is none {
    count = min(potions_for(app.game, :browse).size, 9)
    for (command, subject) in subjects_at_hand(app.game) {
      if count < 2 or tried.has(subject) { continue }
      expect_menu_keeps_its_word(app, command, 1 + app.game.turn % count, subject)
      tried.add(subject)
    }

    player.make_move(edit app)
  }

  expect tried.size == reader.subjects.size
}

// Menus that scroll.

// The title in the top border of the menu that these keys leave open.
fn App.title_after(self, keys: Str) -> Text {
  border = lines_after(self, keys)[map_row].char_list()[1..plan.width - 1]
  "{border.filter(char => char != '─').map(char => "{char}").join("").trim()}"
}

// Scrolls through the menu that these keys open, if they do. The title has to own up to any
// bottles that aren't on the screen.
fn expect_menu_hides_nothing(take app: App, keys: Str) {
  player.press(edit app, keys)
  :choosing(:bottles(purpose), _) = app.mode else return
  listed = potions_for(app.game, purpose)
  name: Text = match purpose {
    :browse => "Your satchel"
    :sip => "Sip which?"
    :splash => "Splash which?"
    :pour => "Pour which?"
    :mix_first => "Mix which?"
    :mix_second(first) => "Mix {first.recipe()} with which?"
    :mix_result(_, _) => "To make what?"
  }

  for selected in listed {
    shown = bottle_rows_after(app, "").map(row => reader.potion_in(row))
    first = listed.find(shown[0]) else panic("the menu shows a bottle that it doesn't list")
    expect shown == listed[first..].first_items(9) and shown.has(selected)
    expect app.title_after("")
      == if shown == listed {
        name
      } else {
        "{name} {first + 1}-{first + shown.size} of {listed.size}"
      }

    app.press(:down)
  }
}

// Tries a random mix, and keeps it if it leaves her with more bottles.
fn App.branch_out(edit self, edit rng: Rng) {
  var mixer = copy self
  mixer.press(:char('m'))
  while mixer.mode is :choosing(:bottles(purpose), _) {
    for _ in 0..rng.below(potions_for(mixer.game, purpose).size) { mixer.press(:down) }
    mixer.press(:enter)
  }

  if potions_for(mixer.game, :browse).size > potions_for(@game, :browse).size { self = mixer }
}

test "a menu of ten bottles says which it's showing, and one of nine doesn't" {
  var app = app_after(nine_bottles, expedition: 55)
  expect potions_for(app.game, :sip).size == 9 and app.title_after("s") == "Sip which?"
  player.press(edit app, "s\x1bo")

  expect app.title_after("s") == "Sip which? 1-9 of 10"
  expect app.title_after("sk") == "Sip which? 2-10 of 10"
  expect menu_after(app, "sk")[8].contains(each(" > ", "clove+lemon"))
}

test "each menu counts just the bottles that it lists" {
  app = app_after("{nine_bottles}o", expedition: 55)
  expect app.title_after("i") == "Your satchel 1-9 of 10"
  expect app.title_after("m") == "Mix which? 1-9 of 10"
  expect app.title_after("m1") == "Mix lemon+garlic with which?"
  expect bottle_rows_after(app, "m1").size == 3
}

test "any menu shows all of its bottles, or else says which it's showing" (seed: u64) {
  var app = App.new(seed), rng = random.new(seed)
  depth = 1 + rng.below(4)
  for _ in 0..1500 {
    if app.game.depth >= depth and subjects_at_hand(app.game).size > 1 { break }
    if app.game.ending is none { player.make_move(edit app) }
  }

  for _ in 0..rng.below(100) { app.branch_out(edit rng) }
  for keys in ["i", "s", "t", "p", "m", "m1", "mk\r", "m11"] {
    expect_menu_hides_nothing(app, keys)
  }
}

// No name is longer than pepper+garlic, and no bottle mixes with more than fifteen others.
test "the longest title isn't cut short" {
  var app = App.new(6), rng = random.new(0)
  while app.game.depth < 4 { player.make_move(edit app) }
  for _ in 0..200 { app.branch_out(edit rng) }
  expect app.title_after("m2k") == "Mix pepper+garlic with which? 5-13 of 13"
  expect_menu_hides_nothing(app, each("m2", "i"))
}
