// How many of each kind are on the floor. Free play shows this in place of a target.
import ../rules/chart { Kind }
import ../state/play
import ./token { Swatch }

pub view Census() {
  <section class="panel census">
    <header><h2>"On the floor"</h2></header>
    <ul>
      for kind in Kind.all {
        <li>
          <Swatch kind={kind}/>
          {chart.count(play.current.floor, kind).with_noun(kind.noun, kind.plural)}
        </li>
      }
    </ul>
  </section>
}
