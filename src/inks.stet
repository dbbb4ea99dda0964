// Every color that's drawn, but for the sky's own shades.
import colors { ColorSupport }
import extra/tui { Color, Style }

const bright_red: Color = :numbered(9)
const bright_green: Color = :numbered(10)
const bright_yellow: Color = :numbered(11)
const bright_magenta: Color = :numbered(13)
const bright_cyan: Color = :numbered(14)
const bright_white: Color = :numbered(15)

// In 16 colors, this is the sky at every height and hour.
pub const basic_sky: Color = :blue

// A terminal shows the nearest color that it has to `full`. Among only 16, that runs too many
// together, so each ink names a `basic` one. The scenery's are none of the yo-yo's.
pub table Ink    | full: Color         | basic: Color {
  // The yo-yo, and what it meets
  rim            | :rgb(204, 32, 56)   | :red
  red            | :rgb(250, 70, 70)   | bright_red
  stripe         | :rgb(255, 214, 80)  | bright_yellow
  white          | :rgb(255, 255, 255) | bright_white
  string         | :rgb(255, 244, 214) | bright_white
  cloud          | :rgb(238, 234, 250) | bright_white
  cloud_shadow   | :rgb(196, 186, 226) | :white
  wisp           | :rgb(255, 190, 226) | bright_magenta
  lit_cloud      | :rgb(255, 236, 150) | bright_yellow
  rainbow_red    | :rgb(255, 140, 160) | bright_red
  rainbow_yellow | :rgb(255, 214, 120) | bright_yellow
  rainbow_green  | :rgb(140, 226, 170) | bright_green
  rainbow_blue   | :rgb(150, 170, 255) | :cyan
  gust           | :rgb(150, 255, 232) | bright_cyan
  black          | :rgb(16, 12, 28)    | :black
  beak           | :rgb(255, 160, 40)  | bright_yellow
  skin           | :rgb(255, 245, 225) | bright_yellow
  pajamas        | :rgb(110, 200, 250) | bright_cyan

  // The scenery
  star           | :rgb(226, 226, 255) | :white
  moon           | :rgb(250, 240, 200) | :white
  brown          | :rgb(110, 62, 36)   | :black
  roof           | :rgb(150, 62, 66)   | :black
  wall           | :rgb(206, 178, 156) | :black
  lamplight      | :rgb(255, 214, 80)  | :cyan
  doorknob       | :rgb(255, 160, 40)  | :cyan
  apple          | :rgb(250, 70, 70)   | :green
  light_green    | :rgb(84, 170, 96)   | :green
  green          | :rgb(52, 132, 88)   | :green
  dark_green     | :rgb(44, 116, 76)   | :green

  // The words and gauges
  panel          | :rgb(22, 20, 48)    | :black
  words          | :rgb(214, 210, 236) | bright_white
  gold           | :rgb(255, 205, 84)  | bright_yellow
  notice         | :rgb(255, 226, 110) | bright_yellow
  alarm          | :rgb(255, 110, 110) | bright_red
  speed          | :rgb(130, 200, 255) | bright_cyan
  wound          | :rgb(132, 232, 160) | bright_green
}

claim every ink: Ink { ink.basic != basic_sky }

pub fn Ink.color(self, palette: ColorSupport) -> Color {
  if palette is :ansi16 { @basic } else { @full }
}

// The style of the gauges, the bottom line and the cards.
pub fn Ink.on_panel(self, palette: ColorSupport) -> Style {
  Style { color: @color(palette), background: Ink.panel.color(palette) }
}
