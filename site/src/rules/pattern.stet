// Which free-play pattern is kept, as the tabs leave theirs.
import ./bookmark { Bookmark }
import ./step { Step }

// Whether this is a pattern of the player's own, with a press that `latest` doesn't have.
fn is_lost_under(game: Bookmark, latest: Bookmark) -> Bool {
  game.chosen is :free_play(_) | :reshaping(_, _)
    and not game.presses.is_empty()
    and not latest.includes(game)
}

// An Undo changes a pattern, and doesn't leave it.
fn leaves_pattern(step: Step) -> Bool { step.cause != :undo and is_lost_under(step.from, step.to) }

// The floors that a tab has taken presses back from, since it opened its game. They tell a tab that
// has undone some presses from one that never had them.
pub type TakenBack { floors: List<Bookmark> = [] }

pub fn TakenBack.new() -> TakenBack { TakenBack {} }

fn TakenBack.has(self, game: Bookmark) -> Bool { @floors.any(had => had.includes(game)) }

pub fn TakenBack.follow(edit self, step: Step) {
  if step.to.chosen != step.from.chosen {
    @floors.clear()
  } else if is_lost_under(step.from, step.to) and not @has(step.from) {
    @floors.push(step.from)
  }
}

// The pattern to keep after a step, or none if `kept` stays. `last` is the game that any tab played
// or opened last, which the step replaces.
pub fn to_keep(step: Step, last: Bookmark, kept: Bookmark, taken_back: TakenBack) -> Bookmark? {
  spec now = result else kept

  // The pattern that this tab leaves is kept with all its presses, whatever another tab has.
  claim if leaves_pattern(step) { now.includes(step.from) }

  // It's kept exactly, unless another tab has gone further with it.
  claim if leaves_pattern(step) and now != step.from {
    now == last or (now == kept and not taken_back.has(kept) and last != step.from)
  }

  // A tab that has fallen behind doesn't erase the later presses.
  claim if leaves_pattern(step) and last.includes(step.from) { now == last }
  claim if leaves_pattern(step) and kept.includes(step.from) and not taken_back.has(kept) {
    now == kept or now == last
  }

  // Only a pattern with a press ever takes the kept one's place.
  claim result is not some(left)
    or (left.chosen is :free_play(_) | :reshaping(_, _) and left.presses.size >= 1)

  if leaves_pattern(step) {
    if last.includes(step.from) { return last }
    if kept.includes(step.from) and not taken_back.has(kept) { return none }
    return step.from
  }

  // Another tab's pattern counts as left, since that tab may have been closed.
  if last != step.from and is_lost_under(last, step.to) { last } else { none }
}
