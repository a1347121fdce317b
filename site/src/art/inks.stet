// The colors that the floor is printed in.
import colors { Color }
import ../rules/chart { Kind }

pub type Ink = body | dark | light | beak

// One kind of creature's colors.
pub data Coat { body: Color, dark: Color, light: Color }

pub data Inks { fish: Coat, changeling: Coat, bird: Coat, beak: Color, line: Color }

pub const tide = Inks {
  fish: coat("#23899e", "#115a73", "#92dcd8"),
  changeling: coat("#ee8a5c", "#c4533a", "#fdd3a5"),
  bird: coat("#f8efd9", "#a9bbd0", "#fffefa"),
  beak: color("#f4a825"),
  line: color("#10283a"),
}

pub fn Inks.color(self, kind: Kind, ink: Ink) -> Color {
  own = match kind {
    :fish => @fish
    :changeling => @changeling
    :bird => @bird
  }

  match ink {
    :body => own.body
    :dark => own.dark
    :light => own.light
    :beak => @beak
  }
}

fn color(hex: Str) -> Color { colors.parse(hex) else panic("a color should be #rrggbb") }

fn coat(body: Str, dark: Str, light: Str) -> Coat {
  Coat { body: color(body), dark: color(dark), light: color(light) }
}
