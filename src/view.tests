import ./player
import ./screens { screen_after, screen_from_start }

test "the first screen shows where she is and what she needs" {
  text = screen_from_start("")
  expect text.contains(each("1/5 The Root Cellar", "@", "!", "♥♥♥♥♥♥", "The stairs need"))
}

test "a small terminal is told what size it needs" {
  expect screen_from_start("", each((79, 24), (80, 23))).contains("needs a terminal of 80 by 24")
}

test "nothing is cut short on any screen of a whole expedition" {
  var app = App.new(each(2, 3))
  while app.game.ending is none {
    player.make_move(edit app)
    if app.game.news.is_empty() { continue }
    for keys in ["", "ik", "n", "mk\rk", "m11", "t", "p"] {
      var browsing = copy app
      expect not screen_after(edit browsing, keys).contains("…")
    }
  }

  expect screen_after(edit app, "").contains("You bring up the wine")
}

test "keys do nothing while the game can't be seen" {
  var app = App.new(1)
  _ = screen_after(edit app, "jjry", (40, 10))
  expect app.game.turn == 0
}
