import ./app { App }
import ./player
import ./reader
import ./screens { log_after, screen_from_start }

test "bumping into something again doesn't fill the log" {
  expect screen_from_start("lll").count("A cauldron of cold stew") == 1
}

test "a turn that overflows the log still shows its trial, and how it ended" {
  var app = App.new(106)
  while app.game.turn < 131 { player.make_move(edit app) }

  // Two newts each snap twice while she's heavy, and she faints.
  log = log_after(app, "......s1")
  expect reader.read_log(log).1.seen == [:heaviness, :glowing] and log.contains("… The ink newt")
  expect log.ends_with(
    "You faint. The hourglass turns, and you've only just arrived. Your notebook remembers."
  )
}
