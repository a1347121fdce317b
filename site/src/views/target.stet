// The spread of creatures that the player is trying to make.
import ../rules/spread { Spread }
import ../state/play
import ./token { Token }

const cell = 32

pub view Target(target: Spread) {
  live actual = spread.of(play.current.floor)
  live size = target.sum(row => row.size)

  <section class="panel target">
    <header>
      <h2>"Target"</h2>
      <span class="muted matched">"{spread.agreement(@actual, target)} of {@size} match"</span>
    </header>
    <Mosaic target={target} actual={@actual}/>
    <p class="muted">"A token on a creature shows what it still has to become."</p>
  </section>
}

// A small picture of a spread. The tiles on which `actual` agrees with it are ticked.
pub view Mosaic(target: Spread, actual: Spread? = none) {
  live rows = target.map(row => row.map(kind => kind.noun).join(", "))

  <svg
    class="mosaic"
    viewBox="0 0 {target[0].size * cell} {target.size * cell}"
    role="img"
    aria-label={@rows.join("; ")}
  >
    for row, kinds in target key row {
      for column, kind in kinds key column {
        <g transform="translate({column * cell + cell / 2} {row * cell + cell / 2})">
          <Token kind={kind}/>
          if actual is some(found) and found[row][column] == kind {
            <g class="tick" transform="translate(10 10)">
              <circle r="5"/>
              <path d="M -2.2 0 l 1.6 1.8 l 2.8 -3.4"/>
            </g>
          }
        </g>
      }
    }
  </svg>
}
