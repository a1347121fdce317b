// The chart, drawn from the same table that the rules use.
import ../art/figure
import ../art/outline
import ../rules/chart { Kind, Shape }
import ../rules/lane { Bend }
import ../state/attention
import ./creature { Creature }
import ./token { Swatch }

pub view ChartPanel() {
  <section class="panel chart">
    <header><h2>"Chart"</h2></header>
    <p class="muted">
      "Count the edges that bend " <strong>"to the sky"</strong>
      ", which is up or right. The rest bend to the sea."
    </p>
    for kind in Kind.all {
      <div class="kind kind-{kind.name}">
        <h3>
          <Swatch kind={kind}/>
          <span class="noun">{kind.noun}</span>
          <span class="muted rule">"{counts_for(kind).join(" or ")} to the sky"</span>
        </h3>
        <div class="specimens">
          for i, shape in chart.shapes_of(kind) key i { <Specimen shape={shape}/> }
        </div>
      </div>
    }
  </section>
}

fn counts_for(kind: Kind) -> List<Text> {
  [0, 1, 2, 3, 4].filter(count => chart.kind_with(count) == kind).map(count => "{count}")
}

view Specimen(shape: Shape) {
  <div
    class="specimen"
    class.noticed={attention.shape == shape}
    role="img"
    aria-label={describe(shape)}
    data-tip={describe(shape)}
  >
    <svg class="portrait" viewBox={outline.view_box(1, 1)} aria-hidden="true">
      <Creature pose={figure.resting_pose(shape)}/>
    </svg>
    <svg class="key" viewBox="-13 -13 26 26" aria-hidden="true">
      <rect x="-7" y="-7" width="14" height="14"/>
      <Arrow bend={shape.left} place="translate(-7 0)"/>
      <Arrow bend={shape.right} place="translate(7 0)"/>
      <Arrow bend={shape.top} place="translate(0 -7) rotate(-90)"/>
      <Arrow bend={shape.bottom} place="translate(0 7) rotate(-90)"/>
    </svg>
  </div>
}

view Arrow(bend: Bend, place: Literal) {
  <path
    class="bend-{bend.name}"
    transform={place}
    d="M 0 -4.5 L {if bend == :sky { 5.5 } else { -5.5 }} 0 L 0 4.5 Z"
  />
}

fn describe(shape: Shape) -> Text {
  sides = [
    ("Left", shape.left == :sea),
    ("right", shape.right == :sky),
    ("top", shape.top == :sky),
    ("bottom", shape.bottom == :sea),
  ]

  sides.map(((side, is_bump)) => "{side} {if is_bump { "bump" } else { "dent" }}").join(", ")
}
