import ../art/figure
import ../art/inks { Inks }
import ../art/outline { Pose }

// One creature, with its tile's top left corner at the origin. It goes inside an <svg>.
pub view Creature(pose: Pose, palette: Inks = inks.tide) {
  // Each creature on the page needs an id of its own for its clipping path.
  var id = Random.below(1 << 50)
  live drawn = figure.of(pose, palette)

  <g stroke-linecap="round" stroke-linejoin="round">
    <clipPath id="outline-{@id}"><path d={@drawn.outline}/></clipPath>
    <path class="body" d={@drawn.outline} fill={@drawn.body}/>
    <g clip-path="url(#outline-{@id})" stroke-width="1.6">
      for i, mark in @drawn.marks if mark.opacity > 0.0 key i {
        if mark.is_filled {
          <path d={mark.path} fill={mark.color} opacity={mark.opacity}/>
        } else {
          <path d={mark.path} fill="none" stroke={mark.color} opacity={mark.opacity}/>
        }
      }
      <g transform="translate({@drawn.eye.center.x} {@drawn.eye.center.y})">
        <circle r={@drawn.eye.radius} fill="white"/>
        <circle r={figure.pupil_radius} fill={palette.line}/>
      </g>
    </g>
    <path class="outline" d={@drawn.outline} fill="none" stroke={palette.line} stroke-width="2"/>
  </g>
}
