// A token stands for a kind of creature, whichever of the chart's shapes it has.
import icons { Icon }
import ../art/inks
import ../rules/chart { Kind }

table icon_of(kind: Kind) -> icons.Drawing {
  :fish       => icons.fish
  :changeling => icons.sparkles
  :bird       => icons.bird
}

// This is centered on the origin, and goes inside an <svg>.
pub view Token(kind: Kind) {
  <g class="token" data-kind={kind.name}>
    <circle r="13" fill={inks.tide.color(kind, :body)}/>
    <g transform="translate(-9 -9)"><Icon name={icon_of(kind)} width="18" height="18"/></g>
  </g>
}

// A token to put beside a kind's name.
pub view Swatch(kind: Kind) {
  <svg class="swatch" viewBox="-14 -14 28 28" aria-hidden="true"><Token kind={kind}/></svg>
}
