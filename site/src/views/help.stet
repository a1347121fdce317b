import widgets/shortcuts
import ../rules/entry
import ../rules/game
import ../state/commands
import ./titled_dialog { TitledDialog }

pub view Help(on.close) {
  <TitledDialog title="How to play" on.close={on.close()}>
    <div class="columns">
      <ol class="wide">
        <li>
          <strong>"Press a bump. "</strong>
          "Every nose, fin, beak and wing is a dent in the creature next door. Press it in, and "
          "the opposite edge bulges out."
        </li>
        <li>
          <strong>"The push travels "</strong>
          "along its row or column. It stops at the first edge that's already bent its way."
        </li>
        <li>
          <strong>"Four edges make a creature. "</strong>
          "If most bend left or down, it's a fish. If most bend right or up, it's a bird. A tie "
          "makes a changeling."
        </li>
        <li>
          <strong>"Match the target. "</strong>
          "Par is the fewest presses that can do it, and earns three stars. "
          "Up to {game.leeway} more earn two stars. A press that you undo isn't counted."
        </li>
        <li>
          <strong>"Pin what you've got right. "</strong>
          "While Pin is on, click a creature to pin or unpin it. Any press that would reshape a "
          "pinned creature is refused. Undo, Redo and Restart unpin any that they reshape. Pins "
          "cost nothing, and aren't saved."
        </li>
        <li>
          <strong>"Keep it in your album. "</strong>
          "Save adds a pattern to the album, which holds {entry.most_entries}. From there you can "
          "print it, keep shaping it or play it as a puzzle."
        </li>
        <li>
          <strong>"Challenge a friend. "</strong>
          "Copy link, in the album, sends the puzzle without your presses. A shared puzzle that "
          "you've begun waits under Puzzles until you win it or begin another."
        </li>
      </ol>
      <div>
        <p class="muted">
          "On the floor, the arrow keys choose a bump, and Enter presses it. While Pin is on, Enter "
          "pins or unpins its creature."
        </p>
        <shortcuts.Sheet commands={commands.listed}/>
      </div>
    </div>
  </TitledDialog>
}
