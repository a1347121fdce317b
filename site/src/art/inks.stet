// The colors that the floor is printed in.
import colors { Color }
import json { Json }
import ../rules/chart { Kind }
import ../rules/grid { Tile }

pub type Ink = body | dark | light | beak

// One kind of creature's colors.
pub data Coat { body: Color, dark: Color, light: Color }

pub data Backdrop { sky: Color, horizon: Color, sea: Color }

pub data Inks {
  fish: Coat,
  changeling: Coat,
  bird: Coat,
  beak: Color,
  line: Color,
  backdrop: Backdrop,
}

pub const tide = Inks {
  fish: coat("#2f9bae", "#17687f", "#a0e4de"),
  changeling: coat("#f59565", "#d05f41", "#fdd3a5"),
  bird: coat("#f8efd9", "#a9bbd0", "#fffefa"),
  beak: color("#f4a825"),
  line: color("#10283a"),
  backdrop: backdrop("#f6d9ac", "#86bfc4", "#12405a"),
}

const woodcut = Inks {
  fish: coat("#45413c", "#2a2724", "#b9b0a0"),
  changeling: coat("#a89c88", "#6f6556", "#e3d9c5"),
  bird: coat("#f7f0df", "#c4b9a3", "#fffdf6"),
  beak: color("#c8452c"),
  line: color("#161412"),
  backdrop: backdrop("#2a2724", "#9d9381", "#efe6d2"),
}

const delft = Inks {
  fish: coat("#2c56b0", "#1c3a85", "#a9c3f2"),
  changeling: coat("#8fb0ea", "#5580d0", "#e0ebfd"),
  bird: coat("#f6f8fd", "#b3c9f0", "#ffffff"),
  beak: color("#2c56b0"),
  line: color("#12235a"),
  backdrop: backdrop("#c9d9f5", "#e4ecfa", "#f6f8fd"),
}

const dusk = Inks {
  fish: coat("#6a4ba6", "#432f7c", "#c0a6ea"),
  changeling: coat("#ec6f94", "#b8437a", "#fdc4c4"),
  bird: coat("#ffdd8f", "#f5a55c", "#fff5d6"),
  beak: color("#d9483b"),
  line: color("#241640"),
  backdrop: backdrop("#f0906c", "#a04c86", "#1d1540"),
}

pub table Scheme | title: Str {
  tide           | "Tide"
  woodcut        | "Woodcut"
  delft          | "Delft"
  dusk           | "Dusk"
}

pub Scheme is Json

pub fn Scheme.inks(self) -> Inks {
  match self {
    :tide => tide
    :woodcut => woodcut
    :delft => delft
    :dusk => dusk
  }
}

pub fn Inks.color(self, kind: Kind, ink: Ink) -> Color {
  own = match kind {
    :fish => @fish
    :changeling => @changeling
    :bird => @bird
  }

  match ink {
    :body => own.body
    :dark => own.dark
    :light => own.light
    :beak => @beak
  }
}

// Every other tile is a shade darker, so that creatures of one kind stand apart.
pub fn Inks.on(self, tile: Tile) -> Inks {
  if (tile.row + tile.column) % 2 == 0 { return self }
  Inks { ..self, fish: @fish.shaded(), changeling: @changeling.shaded(), bird: @bird.shaded() }
}

fn Coat.shaded(self) -> Coat {
  Coat { body: shade(@body), dark: shade(@dark), light: shade(@light) }
}

fn shade(plain: Color) -> Color {
  (lightness, a, b) = plain.to_oklab()
  colors.oklab(lightness - 0.055, a, b)
}

fn color(hex: Str) -> Color { colors.parse(hex) else panic("a color should be #rrggbb") }

fn coat(body: Str, dark: Str, light: Str) -> Coat {
  Coat { body: color(body), dark: color(dark), light: color(light) }
}

fn backdrop(sky: Str, horizon: Str, sea: Str) -> Backdrop {
  Backdrop { sky: color(sky), horizon: color(horizon), sea: color(sea) }
}
