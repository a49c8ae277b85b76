// A Session runs the view with no terminal.
import ./player

fn App.screen_after(edit self, keys: Str, size: (Int, Int) = (80, 24)) -> Text {
  var session = ui.Session.new(size)
  session.send_keys(keys, uses_alt: false)
  session.render((edit provider) => with ui.View = edit provider { show(edit self) }).text()
}

fn screen_after(keys: Str, size: (Int, Int) = (80, 24)) -> Text {
  var app = App.new(1)
  app.screen_after(keys, size)
}

test "the first screen shows where she is and what she needs" {
  text = screen_after("")
  expect text.contains(each("1/5 The Root Cellar", "@", "!", "♥♥♥♥♥♥", "The stairs need"))
}

test "the arrows and hjkl both walk" {
  expect screen_after("l") != screen_after("")
  expect screen_after("\x1b[C\x1b[B") == screen_after("lj")
}

test "quitting asks first" {
  var app = App.new(1)
  expect app.screen_after("q").contains("abandon the expedition")
  _ = app.screen_after("n")
  expect app.mode == :exploring
  _ = app.screen_after("qy")
  expect app.mode == :done
}

test "a small terminal is told what size it needs" {
  expect screen_after("", each((79, 24), (80, 23))).contains("needs a terminal of 80 by 24")
}

// In expedition 1, these keys pick up the bottle in the first room.
const first_bottle = "jjlll"

test "a sip is chosen from a menu, and narrows the notebook" {
  var app = App.new(1)
  expect app.screen_after("s").contains("Your satchel is empty.")
  expect app.screen_after(first_bottle).contains("2 left, 0 used")
  expect app.screen_after("s").contains("It could do anything.")

  text = app.screen_after(each("\r", "1", "jk\r"))
  expect text.contains(each("You sip the", "1,440 theories", "1 left, 1 used"))
}

test "leaving a menu, or a number that isn't on it, uses nothing" {
  var app = App.new(1)
  _ = app.screen_after("{first_bottle}s20q")
  expect app.mode == :exploring and app.game.satchel.doses_used == 0
}

test "the notebook's page lists the trials, and scrolls" {
  var app = App.new(1)
  expect app.screen_after("n").contains("You haven't tried anything yet.")
  expect app.screen_after("n{first_bottle}s1").contains("You cross out 38,880 theories.")
  expect app.screen_after("s1").contains("You knew that already.")
  expect app.screen_after("n").contains("2. lemon+anise")

  text = app.screen_after("jjj")
  expect text.contains("1. lemon+anise") and not text.contains("2. lemon+anise")
}

test "mixing asks for two bottles, and then what to make of them" {
  var app = App.new(1)
  expect app.screen_after("{first_bottle}m").contains("you need two bottles")
  player.collect_bottles(edit app)

  expect app.screen_after("m").contains("Mix which?")
  expect app.screen_after("1").contains("with which?")
  expect app.screen_after("1").contains("To make what?")
  :choosing(menu, _) = app.mode else panic("no menu is open")
  number = each(1..=4)
  wanted = app.choices(menu)[number - 1]
  before = app.game.satchel.doses_of(wanted)

  expect app.screen_after("{number}").contains("9 left, 0 used")
  expect app.game.satchel.doses_of(wanted) == before + 1
}

test "pouring says what the object can show, and the notebook's page keeps that" {
  var app = App.new(1)
  expect app.screen_after("{first_bottle}p").contains("Stand next to a cauldron")

  lantern =
    app.game.cellar.fixtures.filter_map((at, it) => if it.kind is :lantern { at } else { none })[0]
  player.walk_to(edit app, lantern.toward(:west))
  expect app.screen_after("l").contains("An unlit lantern")
  expect app.screen_after("p").contains("On the lantern, only glowing, gloom")
  expect app.screen_after("1").contains("You pour the")
  expect app.screen_after("n").contains("on the lantern (light, warmth)")
}

test "bumping into something again doesn't fill the log" {
  expect screen_after("lll").count("A cauldron of cold stew") == 1
}

test "splashing says what the creature can show" {
  var app = App.new(1)
  expect app.screen_after("{first_bottle}t").contains("no creature in sight")
  while app.game.splash_target() is none {
    player.step_toward(edit app, app.game.cellar.creatures[0].at)
  }

  expect app.screen_after("t").contains("will show.")
  expect app.screen_after("1").contains("You splash the")
}

test "the hourglass asks first, and says when it's empty" {
  var app = App.new(1)
  expect app.screen_after("{first_bottle}r").contains("start this cellar again")
  expect app.screen_after("n").contains(each("hourglass ×3", "2 left"))
  expect app.screen_after("ry").contains(each("hourglass ×2", "0 left", "Your notebook remembers"))
  expect app.screen_after("ryryr").contains("no sand left")
}

test "a lost expedition ends with the truth, and q then leaves at once" {
  var app = App.new(1)
  _ = app.screen_after("ryryry")
  while app.game.ending is none {
    creature = app.game.cellar.creatures[0]
    if creature.at.steps_to(app.game.apprentice.at) > 1 {
      player.step_toward(edit app, creature.at)
    } else {
      app.press(:char('.'))
    }
  }

  expect app.screen_after("s")
    .contains(each("The wizard comes to fetch you", "You faint.", "anise", "Expedition 1 took"))
  _ = app.screen_after("q")
  expect app.mode == :done
}

test "the help fits on the screen" {
  text = screen_after("?")
  expect text.contains(each("Opposites cancel", "So does fainting.", "rabid mop"))
    and not text.contains("…")
  expect screen_after("?x") == screen_after("")
}

test "nothing is cut short on any screen of a whole expedition" {
  var app = App.new(each(2, 3))
  while app.game.ending is none {
    player.make_move(edit app)
    if app.game.news.is_empty() { continue }
    for keys in ["", "ik", "n", "mk\rk", "m11", "t", "p"] {
      var browsing = copy app
      expect not browsing.screen_after(keys).contains("…")
    }
  }

  expect app.screen_after("").contains("You bring up the wine")
}

test "keys do nothing while the game can't be seen" {
  var app = App.new(1)
  _ = app.screen_after("jjry", (40, 10))
  expect app.game.turn == 0
}

test "the screen marks what's ruled out, what's possible and what's certain" {
  var app = App.new(1)
  expect app.screen_after("{first_bottle}s1").contains(
    each(
      "clove   Fl ·  Sh Gr Gl Gm Ht ·",
      "lemon   heaviness or frost",
      "lemon+anise   ×1  heavy+frost",
    )
  )
  expect app.screen_after("n")
    .contains("lemon      ·          ?          ·        ·        ·       ·     ·      ?")
}

test "an ingredient that has been worked out is named, and so is a dud" {
  var app = App.new(3)
  while app.game.depth < 3 { player.make_move(edit app) }
  expect app.screen_after("").contains(each("pepper  floating", "garlic  glowing"))
  expect app.screen_after("i")
    .lines()
    .any(line => line.contains("honey+mint") and line.contains("dud"))
  expect app.screen_after("qn").contains("pepper    YES         ·")
}
