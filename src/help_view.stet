// Tells her which key does what: on the page that explains the game, and on the bottom line.
import extra/term_ui as ui
import extra/tui { Run, Style }
import ./app { App }
import ./creature { Species }
import ./fixture { FixtureKind }
import ./map_view {
  creature_style, fixture_glyph, fixture_style, species_glyph, tile_glyph, tile_style,
}
import ./plan { Tile }
import ./styles { faint, heading, plain }

const introduction = "Every potion has two ingredients, and each ingredient has one effect of its own. Opposites cancel: floating and heaviness, shrinking and growth, glowing and gloom, heat and frost. Work out which is which, and make what the stairs need."

const side_effects = "When sipped, gloom hides you, shrinking slips you past creatures, and growth makes you hit harder. So does heaviness, but it slows you down."

const commands = [
  ("arrows, hjkl", "Walk, pick up a bottle, or swat a creature. A full stop waits."),
  ("o  explore", "Walks to a bottle or somewhere new, until something happens."),
  ("g  go", "Walks to a place on your map, until something happens."),
  ("s  sip", "Shows every effect, and ends the last sip. Heat and frost hurt."),
  ("t  splash", "Hits the underlined creature, and often gets rid of it."),
  ("p  pour", "Tests an object beside you. The right effect wins a reward."),
  ("m  mix", "A dose each of two bottles trade ingredients, to make two more."),
  ("n  notebook", "Shows what's still possible, and every trial so far."),
  ("i  satchel", "Shows what each bottle might do."),
  ("r  hourglass", "Starts this cellar again, doses and all. So does fainting."),
  ("u  take back", "Undoes just the last turn, but never a sip, a splash or a pour."),
]

pub fn page() {
  ui.column(height: :fill, gap: 1, () => {
    ui.column(() => {
      ui.text("{introduction}\n{side_effects}")
      for (key, meaning) in commands {
        ui.styled_text([
          Run { text: key.pad_end(15), style: heading },
          Run { text: meaning, style: plain },
        ])
      }
    })

    ui.row(() => {
      ui.column(width: :fill, () => {
        legend("@", styles.bold_ink(231), "you (i when tiny)")
        legend("!", styles.of_color(:green), "bottle")
        for kind in FixtureKind.all { legend(fixture_glyph(kind), fixture_style, kind.name) }
      })

      ui.column(
        width: :fill,
        () => for tile in [Tile.stairs, Tile.chasm, Tile.crack, Tile.darkness] {
          needs = if tile.needs is some(effect) { ": {effect.name}" } else { "" }
          legend(tile_glyph(tile), tile_style(tile, 0), "{tile.name}{needs}")
        },
      )
      ui.column(
        width: :fill,
        () => for species in Species.all {
          legend(species_glyph(species), creature_style, species.title)
        },
      )
    })
  })
}

fn legend(glyph: Str, style: Style, meaning: Str) {
  ui.styled_text([Run { text: glyph, style }, Run { text: " {meaning}", style: plain }])
}

// The bottom line of every screen, which lists the keys that work there.
pub fn key_line(app: App) {
  match app.mode {
    :playing if app.game.ending is not none => keys([("n", "notebook"), ("q", "quit")])
    // These fill the line, so there's room for only one space between them.
    :playing | :done => keys(
      [
        ("o", "explore"),
        ("g", "go"),
        ("s", "sip"),
        ("t", "splash"),
        ("p", "pour"),
        ("m", "mix"),
        ("n", "notebook"),
        ("r", "hourglass"),
        ("?", "help"),
        ("q", "quit"),
      ],
      gap: " ",
    )
    :choosing(_, _) => keys([("↑↓", "select"), ("Enter or 1-9", "choose"), ("Esc", "go back")])
    :reading_notebook(_) => keys([("↑↓", "scroll"), ("Esc", "go back")])
    :reading_help => keys([("any key", "go back")])
    :confirming_hourglass =>
      keys([("y", "start this cellar again, keeping the notebook"), ("n", "keep going")])
    :confirming_quit => keys([("y", "abandon the expedition"), ("n", "keep going")])
  }
}

fn keys(hints: [(Str, Str)], gap: Str = "  ") {
  ui.styled_text(
    hints.flat_map(((key, meaning)) => [
      Run { text: key, style: heading },
      Run { text: " {meaning}{gap}", style: faint },
    ]),
    wraps: false,
  )
}
