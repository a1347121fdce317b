// The dialog that saves the floor as a print, or in the album.
import icons { Icon }
import ../art/inks { Inks, Scheme }
import ../art/print { Caption }
import ../rules/floor { Floor }
import ../state/play
import ../state/prints
import ./add_form { AddForm }
import ./picture { Picture }
import ./titled_dialog { TitledDialog }

// The choice of colors lasts from one print to the next.
var scheme = Scheme.tide

pub view SaveDialog(on.close) {
  <TitledDialog title="Save your pattern" on.close={on.close()}>
    <Preview ground={play.current.floor} palette={@scheme.inks()} words={caption()}/>
    <div class="choices">
      <div class="segmented" role="group" aria-label="Colors">
        for option in Scheme.all {
          <button aria-pressed={option == @scheme} on.click={@scheme = option}>
            {option.title}
          </button>
        }
      </div>
      <button
        class="primary"
        autofocus
        on.click={prints.download(play.current.floor, @scheme, caption())}
      >
        <Icon name={icons.download}/>"Save SVG"
      </button>
    </div>
    <AddForm scheme={@scheme}/>
  </TitledDialog>
}

view Preview(ground: Floor, palette: Inks, words: Caption) {
  <figure class="print" style.color={palette.line}>
    <Picture ground={ground} palette={palette} label="Your pattern"/>
    <figcaption><em class="given-name">{words.title}</em> <span>{words.detail}</span></figcaption>
  </figure>
}

fn caption() -> Caption {
  print.caption_for(play.posed.title, play.current.presses.size, is_won: play.current.is_won())
}
