// The game that's being played.
import ../rules/floor
import ../rules/game { Game }
import ../rules/grid { Edge }

const school = floor.parse("""
    ^   ^   ^   ^
  <   <   <   <   <
    v   v   v   v
  <   <   <   <   <
    v   v   v   v
  <   <   <   <   <
    v   v   v   v
  """)
  else panic("that isn't a floor")

pub var current = Game(school, none)

pub fn press(edge: Edge) { _ = @current.press(edge) }
