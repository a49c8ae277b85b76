// Draws the cellar as the apprentice sees and remembers it.
import extra/tui { Frame, Style }
import ./creature { Species }
import ./fixture { FixtureKind }
import ./game { Game }
import ./plan { Point, Tile }
import ./styles { bold_ink, ink, remembered }

// Each cellar's stone has its own color.
const wall_inks: [u8; 5] = [137, 107, 103, 132, 131]

pub table tile_glyph(tile: Tile) -> Str {
  :wall     => "▒"
  :floor    => "·"
  :stairs   => ">"
  :chasm    => ":"
  :crack    => "="
  :darkness => "%"
}

pub fn tile_style(tile: Tile, depth: Size) -> Style {
  match tile {
    :wall => ink(wall_inks[depth])
    :floor => ink(245)
    :stairs => bold_ink(231)
    :chasm => Style { color: :numbered(33), background: :numbered(17) }
    :crack => bold_ink(214)
    :darkness => Style { color: :numbered(55), background: :numbered(16) }
  }
}

pub table fixture_glyph(kind: FixtureKind) -> Str {
  :cauldron  => "U"
  :lantern   => "Ω"
  :strongbox => "$"
}

pub table species_glyph(species: Species) -> Str {
  :cheese  => "c"
  :bookbat => "b"
  :newt    => "n"
  :teapot  => "t"
  :mop     => "m"
}

pub const creature_style = bold_ink(203)
pub const fixture_style = bold_ink(44)

pub fn draw(edit frame: Frame, game: Game) {
  (cellar, sight) = (game.cellar, game.in_sight())
  for point in cellar.explored {
    tile = cellar.plan.tile(point)
    fades = tile is :wall | :floor and not sight.has(point)
    put(
      edit frame,
      point,
      tile_glyph(tile),
      if fades { remembered } else { tile_style(tile, game.depth) },
    )
  }

  for point, bottle in cellar.bottles {
    if cellar.explored.has(point) {
      put(edit frame, point, "!", styles.of_color(bottle.potion.color()))
    }
  }

  for point, fixture in cellar.fixtures {
    style = if fixture.reward is none { ink(66) } else { fixture_style }
    if cellar.explored.has(point) { put(edit frame, point, fixture_glyph(fixture.kind), style) }
  }

  if cellar.wine is some(point) and cellar.explored.has(point) {
    put(edit frame, point, "W", bold_ink(161))
  }

  // A giant is a capital, and the one that a splash would hit is underlined.
  target = game.splash_target()
  for index, creature in cellar.creatures {
    if not sight.has(creature.at) { continue }
    glyph = species_glyph(creature.species)
    style = if creature.is_stopped() { ink(153) } else { creature_style }
    put(
      edit frame,
      creature.at,
      if creature.is_giant { glyph.upper_ascii() } else { glyph },
      Style { ..style, underline: target == index },
    )
  }

  her = game.apprentice
  her_ink: u8 = if her.is_under(:glowing) { 226 } else if her.is_under(:gloom) { 243 } else { 231 }
  put(edit frame, her.at, if her.is_under(:shrinking) { "i" } else { "@" }, bold_ink(her_ink))
}

fn put(edit frame: Frame, point: Point, glyph: Str, style: Style) {
  frame.put(point.x, point.y, glyph, style)
}
