import ./player
import ./reader
import ./screens { key_row, lines_after, log_after, screen_after, screen_from_start }

test "the first screen shows where she is and what she needs" {
  text = screen_from_start("")
  expect text.contains(each("1/5 The Root Cellar", "@", "!", "♥♥♥♥♥♥", "The stairs need"))
}

test "a small terminal is told what size it needs" {
  expect screen_from_start("", each((79, 24), (80, 23))).contains("needs a terminal of 80 by 24")
}

test "bumping into something again doesn't fill the log" {
  expect screen_from_start("lll").count("A cauldron of cold stew") == 1
}

test "the help fits on the screen" {
  text = screen_from_start("?")
  expect text.contains(each("Opposites cancel", "So does fainting.", "rabid mop"))
    and not text.contains("…")
  expect screen_from_start("?x") == screen_from_start("")
}

test "the key line and the help show every key between them" {
  app = App.new(1)
  expect lines_after(app, "")[key_row]
    == "o explore g go s sip t splash p pour m mix n notebook r hourglass ? help q quit"

  help = lines_after(app, "?")
  expect help[6..17].map(line => "{line.cut(' ').0}").join(" ") == "arrows, o g s t p m n i r u"
  expect help[5].ends_with("but it slows you down.") and help[16].ends_with("a splash or a pour.")
  expect help[22].contains("$ strongbox") and help[key_row] == "any key go back"
}

test "nothing is cut short on any screen of a whole expedition" {
  var app = App.new(each(2, 3))
  while app.game.ending is none {
    player.make_move(edit app)
    if app.game.news.is_empty() { continue }
    for keys in ["", "ik", "n", "mk\rk", "m11", "t", "p"] {
      var browsing = copy app
      expect not screen_after(edit browsing, keys).contains("…")
    }
  }

  expect screen_after(edit app, "").contains("You bring up the wine")
}

test "keys do nothing while the game can't be seen" {
  var app = App.new(1)
  _ = screen_after(edit app, "jjry", (40, 10))
  expect app.game.turn == 0
}

test "a turn that overflows the log still shows its trial, and how it ended" {
  var app = App.new(106)
  while app.game.turn < 131 { player.make_move(edit app) }

  // Two newts each snap twice while she's heavy, and she faints.
  log = log_after(app, "......s1")
  expect reader.read_log(log).1.seen == [:heaviness, :glowing] and log.contains("… The ink newt")
  expect log.ends_with(
    "You faint. The hourglass turns, and you've only just arrived. Your notebook remembers."
  )
}
