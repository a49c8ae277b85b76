// The screen's colors, from the 256 that most terminals have. Nothing about a potion is told by
// color alone, but on the map a stunned creature and a spent object differ only in theirs.
import extra/tui { Style }
import ./potion { Color, Pigment }

pub fn ink(number: u8) -> Style { Style { color: :numbered(number) } }

pub fn bold_ink(number: u8) -> Style { Style { color: :numbered(number), bold: true } }

// The program paints its own dark background, so these suit a light terminal too.
pub const page = Style { color: :numbered(252), background: :numbered(233) }

pub const plain = ink(252)
pub const faint = ink(244)
pub const remembered = ink(240)
pub const heading = bold_ink(180)
pub const good = ink(114)
pub const bad = ink(203)
pub const insight = bold_ink(222)

table shade(color: Color) -> u8 {
  :crimson => 196
  :gold    => 220
  :indigo  => 63
  :milky   => 231
  :orange  => 208
  :violet  => 135
  :green   => 77
  :pink    => 218
  :cream   => 229
  :azure   => 117
}

pub fn of_color(color: Color) -> Style { bold_ink(shade(color)) }

pub fn of_pigment(pigment: Pigment) -> Style {
  ink(match pigment {
    :red => 210
    :yellow => 221
    :blue => 111
    :white => 255
  })
}
