// Every color that's drawn, and how each kind of terminal shows it. Other modules name an ink, or
// give a shade of the sky.
import colors { ColorSupport }
import extra/tui { Color, Style }

const bright_red: Color = :numbered(9)
const bright_green: Color = :numbered(10)
const bright_yellow: Color = :numbered(11)
const bright_magenta: Color = :numbered(13)
const bright_cyan: Color = :numbered(14)
const bright_white: Color = :numbered(15)

// In 16 colors, this is the sky at every height and hour.
const basic_sky: Color = :blue

// A terminal shows the nearest color that it has to `full`. Among only 16, that runs too many
// together, so each ink names a `basic` one. The scenery's are none of the yo-yo's.
pub table Ink    | full: Color         | basic: Color {
  // The yo-yo
  yoyo_rim       | :rgb(204, 32, 56)   | :red
  yoyo_body      | :rgb(250, 70, 70)   | bright_red
  yoyo_stripe    | :rgb(255, 214, 80)  | bright_yellow
  yoyo_axle      | :rgb(255, 255, 255) | bright_white
  string         | :rgb(255, 244, 214) | bright_white

  // What it meets
  cloud_top      | :rgb(255, 255, 255) | bright_white
  cloud          | :rgb(238, 234, 250) | bright_white
  cloud_shadow   | :rgb(196, 186, 226) | :white
  pink_cloud     | :rgb(255, 190, 226) | bright_magenta
  lit_cloud      | :rgb(255, 236, 150) | bright_yellow
  rainbow_red    | :rgb(255, 140, 160) | bright_red
  rainbow_yellow | :rgb(255, 214, 120) | bright_yellow
  rainbow_green  | :rgb(140, 226, 170) | bright_green
  rainbow_blue   | :rgb(150, 170, 255) | :cyan
  gust           | :rgb(150, 255, 232) | bright_cyan
  bird           | :rgb(16, 12, 28)    | :black
  bird_belly     | :rgb(255, 255, 255) | bright_white
  beak           | :rgb(255, 160, 40)  | bright_yellow

  // The child
  skin           | :rgb(255, 245, 225) | bright_yellow
  hair           | :rgb(110, 62, 36)   | :black
  eye            | :rgb(16, 12, 28)    | :black
  mouth          | :rgb(250, 70, 70)   | bright_red
  pajamas        | :rgb(110, 200, 250) | bright_cyan
  button         | :rgb(255, 255, 255) | bright_white
  sock           | :rgb(255, 255, 255) | bright_white

  // The scenery
  star           | :rgb(226, 226, 255) | :white
  moon           | :rgb(250, 240, 200) | :white
  roof           | :rgb(150, 62, 66)   | :black
  chimney        | :rgb(110, 62, 36)   | :black
  wall           | :rgb(206, 178, 156) | :black
  window_frame   | :rgb(16, 12, 28)    | :black
  lit_window     | :rgb(255, 214, 80)  | :cyan
  dark_window    | :rgb(16, 12, 28)    | :black
  door           | :rgb(110, 62, 36)   | :black
  doorknob       | :rgb(255, 160, 40)  | :cyan
  trunk          | :rgb(110, 62, 36)   | :black
  leaves         | :rgb(52, 132, 88)   | :green
  sunlit_leaves  | :rgb(84, 170, 96)   | :green
  apple          | :rgb(250, 70, 70)   | :green
  grass          | :rgb(44, 116, 76)   | :green
  grass_tips     | :rgb(84, 170, 96)   | :green

  // The words and gauges
  panel          | :rgb(22, 20, 48)    | :black
  words          | :rgb(214, 210, 236) | bright_white
  heading        | :rgb(255, 205, 84)  | bright_yellow
  notice         | :rgb(255, 226, 110) | bright_yellow
  alarm          | :rgb(255, 110, 110) | bright_red
  spin_gauge     | :rgb(255, 205, 84)  | bright_yellow
  speed_gauge    | :rgb(130, 200, 255) | bright_cyan
  wound_gauge    | :rgb(132, 232, 160) | bright_green
}

claim every ink: Ink { ink.basic != basic_sky }

// The red, green and blue of the sky at some height and hour, each from 0 to 255.
pub type Shade = [Int; 3]

fn for_palette(palette: ColorSupport, full: Color, basic: Color) -> Color {
  if palette is :ansi16 { basic } else { full }
}

pub fn Ink.color(self, palette: ColorSupport) -> Color { for_palette(palette, @full, @basic) }

pub fn sky_color(shade: Shade, palette: ColorSupport) -> Color {
  for_palette(palette, :rgb(u8(shade[0]), u8(shade[1]), u8(shade[2])), basic_sky)
}

// The style of the gauges, the bottom line and the cards.
pub fn Ink.on_panel(self, palette: ColorSupport) -> Style {
  Style { color: @color(palette), background: Ink.panel.color(palette) }
}
