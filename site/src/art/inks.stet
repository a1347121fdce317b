// The colors that the floor is printed in.
import colors { Color }
import ../rules/chart { Kind }
import ../rules/grid { Tile }

pub type Ink = body | dark | light | beak

// One kind of creature's colors.
pub data Coat { body: Color, dark: Color, light: Color }

pub data Inks { fish: Coat, changeling: Coat, bird: Coat, beak: Color, line: Color }

pub const tide = Inks {
  fish: coat("#2f9bae", "#17687f", "#a0e4de"),
  changeling: coat("#f59565", "#d05f41", "#fdd3a5"),
  bird: coat("#f8efd9", "#a9bbd0", "#fffefa"),
  beak: color("#f4a825"),
  line: color("#10283a"),
}

pub fn Inks.color(self, kind: Kind, ink: Ink) -> Color {
  own = match kind {
    :fish => @fish
    :changeling => @changeling
    :bird => @bird
  }

  match ink {
    :body => own.body
    :dark => own.dark
    :light => own.light
    :beak => @beak
  }
}

// Every other tile is a shade darker, so that creatures of one kind stand apart.
pub fn Inks.on(self, tile: Tile) -> Inks {
  if (tile.row + tile.column) % 2 == 0 { return self }
  Inks { ..self, fish: @fish.shaded(), changeling: @changeling.shaded(), bird: @bird.shaded() }
}

fn Coat.shaded(self) -> Coat {
  Coat { body: shade(@body), dark: shade(@dark), light: shade(@light) }
}

fn shade(plain: Color) -> Color {
  (lightness, a, b) = plain.to_oklab()
  colors.oklab(lightness - 0.055, a, b)
}

fn color(hex: Str) -> Color { colors.parse(hex) else panic("a color should be #rrggbb") }

fn coat(body: Str, dark: Str, light: Str) -> Coat {
  Coat { body: color(body), dark: color(dark), light: color(light) }
}
