# Fish Into Birds

A puzzle on a floor of interlocking creatures, where every bump is a neighbor's dent. Press a nose,
a fin, a beak or a wing, and the push travels along its row or column, reshaping each creature that
it passes. Match the target in as few presses as you can, and save the pattern as an SVG print.
Keep your patterns in an album, and send them to friends as puzzles.

It's a web page written in Stet. Stet's pages are experimental, and this one has been tried only in
Chromium. It needs Node 22.15 or later.

    stet run --watch    # serves it at http://127.0.0.1:8080
    stet test           # runs the tests, some of them in Chromium
    stet test --scripts # also times the built page and saves its prints, in Chromium
    stet prove          # proves the claims
    stet release        # writes the site to site/dist

## How to play

- Click or tap a bump. Point at it first to see how far its push would go. With a keyboard, Tab to
  the floor, choose a bump with the arrow keys, and press Enter.
- A token on a creature shows what it still has to become. Par is the fewest presses that match the
  target, and earns three stars. Up to two more presses earn two.
- Undo, Restart and Hint cost nothing. Some pushes can't be pushed back, so the page says when the
  target is out of reach. Undo goes back up to 1,000 steps.
- **Puzzles** has a journey of fifteen, endless new ones in three sizes, and free play.
- Each journey puzzle keeps its unfinished game, which is one that has a press and isn't won. Its
  card says "In progress", and the card or "Next puzzle" brings it back, with its presses to undo.
  A puzzle that's won, restarted or undone to 0 presses opens at its start.
- Each size of open sea keeps one puzzle, as it stands, from its first press until it's won, even
  at 0 presses. It's under **Puzzles**, as in "Back to The Reef", unless that very game is on the
  floor. A new puzzle of that size takes its place at its first press.
- The browser keeps those games and your best scores on the journey, and all tabs share them. Where
  two tabs play the same puzzle or size, the latest press, Undo, Redo or Restart decides what's
  kept. Opening a puzzle or reloading changes no kept game. The page opens on the game that you
  played or opened last. Choosing the game that's on the floor counts as opening it, and keeps its
  Undo, Redo and pins.
- A free-play pattern isn't dropped. The last one that you left or restarted, in any tab, is under
  **Puzzles**, as "Back to your pattern", with exactly the floor and the count that it had then.
  Leaving another takes its place, so add any that you want for good to the album.
  - Leaving a floor with no press changes nothing that's kept. Nor does a reload or a refused link.
  - The pattern that was played last also counts as left once another tab plays or opens a game.
    Where one step leaves two different patterns, the one on that tab's own floor is kept.
  - A tab that has only fallen behind another on the same pattern doesn't erase the later presses.
    After an Undo, a tab hasn't only fallen behind, so leaving then keeps that tab's own floor.
- A saved best that's below par counts as no score, on the journey and in the album.
- If the browser can't save, the page says so and play goes on. Games are then kept only until the
  tab is reloaded or closed.

### Pins

- **Pin**, or the key P, is on or off, in any kind of game. While it's on, a click or tap on a
  creature pins or unpins it and presses nothing. So does Enter or Space on one of its bumps. Any
  number may be pinned, even on a floor that's won, and a double click counts once.
- A pinned creature keeps its shape, which is all four of its edges. Trying one of its bumps changes
  nothing and isn't counted, and the page says "That creature is pinned." Any other press whose push
  would move one of its edges is refused whole, in the same way, and the page says which creature is
  in the way. That stays, beside any hint or result, until the floor or a pin changes.
- A creature that's pinned during a push keeps the shape that the push is giving it.
- Pointing at a bump shows no push while Pin is on, or if a pin would refuse it.
- Pinning is free, and is no step for Undo. Undo, Redo and Restart take the pin off any creature
  whose shape they change, and never put one back.
- Par, stars, hints and "out of reach" take no account of pins, so a hint may need one taken off.
- Pins aren't saved, and each tab has its own. Opening another game or reloading clears them and
  turns Pin off. Prints, entries and links have none.

### The album

- **Save** adds any game that has a press, under a name and in the chosen colors. A name is trimmed,
  has 1 to 40 characters, and may repeat. A character is what a reader sees as one, such as an emoji
  or an accented letter, but a name of over 4,000 bytes, which takes heaps of accents, is refused.
  The name is only for the album, and "Save SVG" uses the game's title.
- A name that's only spaces and invisible characters is shown as "Untitled", on the page and in
  prints. It's accepted, saved and sent as it is, and the Name field starts with it as it is. Those
  characters are Unicode's White_Space, its controls (Cc), its Default_Ignorable_Code_Point (such as
  zero-width spaces, joiners, direction marks, variation selectors and Hangul fillers), the blank
  Braille cell U+2800, and U+FFF9 to U+FFFC.
- The album holds 30 entries, newest first, and all tabs share it. It refuses a game whose starting
  and finished floors are an entry's, edge for edge, and names that entry. If the browser can't
  save an entry, the dialog says so and it isn't added.
- **Print** saves an entry's SVG. **Keep shaping** opens its floor as a new free-play pattern, with
  its presses to undo.
- A print's file is named for its title, as in "sea-wall.svg", less any dots at the start and
  anything past 200 bytes. If that leaves nothing, it's "pattern.svg". The caption has the whole
  title.
- **Play** poses it as a puzzle, whose par is the fewest presses, however many you took. It keeps
  its own unfinished game and best score, as a journey puzzle does. An entry that's all fish would
  start out won, so it has no Play or link.
- **Remove** asks first, and takes the entry's game and score with it. A tab that's playing it can
  finish, even after a reload, and nothing is recorded.
- An entry whose saved text is damaged isn't listed, and doesn't count toward the 30.

### Links

- **Copy link** gives an address that holds an entry's name, starting floor and target, and no
  presses. With a name of plain letters, it adds at most 200 characters to the page's address.
- It opens as a "Shared puzzle", which has no best score. One is kept, like one more size of open
  sea, and its link or "Back to" under **Puzzles** resumes it. The link leaves the address bar once
  it's followed, so a reload opens the game that you played or opened last.
- Following the link of the game that's on the floor keeps its pins, but not its Redo.
- A link is refused if it's cut short or unreadable, if its name breaks the rule above, if its floor
  isn't 4 to 7 wide, 3 to 5 high and all fish, or if its target is all fish or can't be reached. The
  page says so, opens your last game and changes nothing that's saved.
- The longest wait that we can find for a link is 0.3 seconds, with the page's loading, in Chromium
  on a machine that needs 0.15 for an easy one. It came from a search for the slowest, which proves
  no limit. An album with 30 entries of that puzzle takes 2 seconds to open, since each is solved.
- After an entry or a shared puzzle, "Next puzzle" opens **Puzzles**.

### Limits

- Leaving after Keep shaping replaces the kept pattern, even with no new press. So do different
  presses in two tabs on one pattern.
- A pattern that's left, or a score that's won, while storage is full may be lost.
- Unreadable saved scores are lost together, as kept games are.

## The rules

1. **Neighbors share one outline,** with no gap or overlap, even while they're changing.
2. **A creature's kind depends only on its four edges.** An edge bends to the sea (left or down) or
   to the sky (right or up). With 0 or 1 to the sky it's a fish, with 2 a changeling, and with 3 or
   4 a bird. The page shows all sixteen patterns.
3. **A push stops at the first edge that's already bent in its direction,** or else at the rim.

These always hold too:

- You win exactly when the floor matches the target.
- A game comes back with exactly the floor and the count that you left, so leaving never improves a
  score.
- "Back to your pattern" gives exactly the floor and the count that you last left or restarted, but
  for the exceptions under "How to play" and "Limits".
- Nothing that you do in one journey puzzle, one size of open sea or free play changes the game
  that's kept for another, in any tab. But free play keeps one pattern, which gives way to the next
  that's left.
- Every puzzle from the album or from a link, however the link was altered, starts unwon and can be
  won in its par and in no fewer.
- An entry's name, colors and floors stay as you added them until you remove it, whatever you do in
  any tab.
- Playing an entry or a link never changes a score or a kept game of the journey, the open sea or
  another entry, whatever its name.
- Every allowed name prints to one SVG file.
- No press changes the shape of a pinned creature.
- Pinning or unpinning never changes the floor, the count or anything saved.

A dent in the rim is nobody's bump, so it can't be pressed. A floor that matches its target takes no
more presses until you undo or restart. A double click is one press. A bump that a push is still
moving takes no click until it arrives, though the keyboard needn't wait.

## What's proved

The proofs are about the rules, and not the page that uses them. What the page draws, which rule a
click calls, and what's saved and when are only tested, except under "Saving and removing". So is
the floor that a kept game or an entry gets back from its saved presses. Nor does any proof say that
a call finishes, or how soon.

### The floor

- **Rule 1.** A creature's outline is its four sides, joined at its tile's corners. Two neighbors'
  outlines have the very same points between them, however far each edge has moved
  (art/outline.stet).
- **Rule 2.** A tile's pattern is read from the four edges round it. Two tiles with the same pattern
  are the same kind, and that's the kind in the rule (rules/grid.stet, rules/chart.stet).
- **Rule 3.** A press flips the pressed edge and those ahead of it, up to the first that's already
  bent its way, and no other edge on the floor. The forecast is given exactly those edges, and the
  one that stops them (rules/lane.stet, rules/floor.stet).
- An edge is a bump exactly when it bulges out of some tile, and it's named for that tile and side.
  An edge between two tiles bulges from just one of them (rules/floor.stet, rules/bump.stet).

### Playing

- With no pins, a press is taken exactly when it's on a bump and the game isn't yet won, and it's
  counted once. One that's refused changes nothing (rules/game.stet).
- A game is won exactly when it has a target and every tile has the target's kind (rules/game.stet,
  rules/spread.stet).
- On a floor of any size, the solver's presses reach the target, no shorter way exists, and it gives
  up only if there's no way at all (rules/solver.stet, rules/route.stet). Hints and "out of reach"
  come from it.
- Every open-sea puzzle can be won in its par and in no fewer. That par is at least 4, 7 or 10, by
  its size (rules/open_sea.stet).

### Pinned creatures

These are in rules/pins.stet.

- No press changes the shape of a pinned creature. Pins refuse exactly the presses that would, and
  those change nothing. A press that's taken still follows rule 3, and is counted once.
- The creature that a refusal names is pinned and in the way. If the bump's own creature is pinned,
  it's that one.
- Pinning or unpinning a creature changes no other's pin.
- When one floor replaces another, as at an Undo, a creature keeps its pin exactly when its shape is
  the same.

### Scores and kept games

- Recording a win keeps the lower of that puzzle's old score and the new one, where an old one below
  par counts as none (rules/scores.stet, rules/standing.stet). On the journey, no other puzzle
  gains, loses or changes a score. That a card hides a score below par is only tested.
- Recording a game replaces the one for its journey puzzle or its size of open sea, and no other.
  Recording free play, an entry or a link replaces none of those (rules/shelf.stet).
- A journey puzzle's or an entry's game is offered back exactly when it has a press and isn't won.
  An open-sea game is offered back until it's won. Each comes back on the same puzzle
  (rules/shelf.stet, rules/standing.stet).
- Replaying the presses that a game counted, from its start, gives the same floor and count
  (rules/bookmark.stet).
- When a tab leaves or restarts a pattern, that pattern is the one to keep, with exactly its
  presses, unless the game that was played last or the kept pattern has those and more. A floor with
  no press never takes its place (rules/pattern.stet). Which steps leave a pattern, which presses a
  tab has undone, and that another tab's pattern counts as left are only tested.

Nothing is proved about keeping the shared puzzle.

### Entries and links

- Every puzzle from the album or from a link, however the link was altered, starts unwon and can be
  won in its par and in no fewer. A name, a floor and a target make a puzzle exactly when they meet
  the rules under "Links" (rules/challenge.stet).
- A game may be added to the album exactly when it has a press and a good name, and the album has
  under 30 entries and none with the same floors. The entry has the game's starting floor and
  presses and the chosen colors, and is the newest (rules/entry.stet).
- An entry's puzzle has its name and starting floor, and its finished floor's kinds as the target.
  It has no puzzle exactly when those are all fish (rules/entry.stet).

Trimming a name, what counts as a good name or as all fish, and that a link reads back as it was
sent are only tested.

### Saving and removing

- The step that pins or unpins a creature saves nothing (state/pinning.stet). That a click with Pin
  on does nothing else, to the floor, the count or what's saved, is only tested.
- When an entry's game is recorded, the save is addressed to that entry's game and score
  (state/album.stet). That the right game and score get saved, and that neither the entry itself nor
  another's game or score is disturbed, are only tested.
- The file name that's made from a title ends in ".svg", and has at most 204 bytes (art/print.stet).
  That a print is saved under it, and what the browser makes of it, are only tested.
- Remove acts only after a yes (app.stet). That it takes just the entry that it asked about, and
  that nothing else erases one, are only tested.

## What's only tested

- That an outline never crosses itself, which is the rest of "no gap or overlap". Every side, and
  every pair of sides, is tried at all its positions, as a chain of 25 straight lines.
- That the outlines are written as paths and put in their places. A test reads back the seams on one
  floor while two pushes cross.
- That a click on a bump presses that bump. In Chromium, the pointer sweeps over bumps at rest, in
  all 48 ways that one can meet another edge. It also tries edges that are moving and the bumps
  beside them, and double clicks.
- That each of the journey's puzzles has the solver's par, and that those and 120 generated ones
  start as all fish.
- That a saved game comes back on the same puzzle. The journey, and 20 seeds for each size and for
  free play, are compared with fingerprints of what they were (rules/choice.tests).
- Undo, Redo, Restart, reloads and the bookmark, against a plain model of play. Other tests check
  which puzzle a win is recorded for, its stars, and two tabs at once.
- Pins, in random play against that same model, which also checks that pinning and refused presses
  save nothing. Other tests try what clears them, hints, prints and links, and clicks and taps
  beside a neighbor's bump (state/pinning.tests). On all sixteen shapes, a pin is clear of the token
  and the eye.
- That the page keeps games and brings them back. Two tabs play at random on the journey, the open
  sea and free play, against a plain model of what's kept. Other tests try the last version's
  saves, damaged ones and a full storage (state/keeping.tests).
- That a free-play pattern can be had back, after random detours in two tabs. Two tabs also make,
  undo and leave patterns at random, against a plain model of which is kept (state/leaving.tests).
- That entries stay as they were added, and that playing an entry or a link disturbs nothing else.
  Two tabs add, play, follow and remove at random, against a plain model (state/sharing.tests).
  Other tests try damaged entries, a full storage and a full album.
- That links read back and fit in 200 characters. The longest with plain letters is cut at every
  place, and another is altered at every place (rules/link.tests).
- That an invisible name is shown as "Untitled", and is saved and sent as it is
  (state/naming.tests).
- That links which were made to be slow take the built page under a second (test/slow_links.mjs).
- The print: that its sheet holds the floor at every size, that each creature is clipped to its own
  outline, and that every part is there in all four color schemes. Chromium saves the prints of 28
  names, most of them awkward (test/print_names.mjs).
- All else that the page shows and does. Page tests read back the creatures, the chart, the target,
  the forecast, the hints and the cards, and try the keyboard.

Each eye is tested to lie inside its creature at rest, but the drawings were judged by eye. The
sound's notes are tested, but nobody has heard them.

## What's checked at run time

That a target is the size of its floor, that a tile is on the floor, and that a forecast starts at a
bump. Only a bug could break those. Saved data is checked as it's read: a bookmark for a puzzle that
doesn't exist opens the first one, and presses that the rules refuse are skipped. The kept games are
saved together, so if their text can't be read, none is kept. The shared puzzle, each entry and each
entry's game are saved apart. A saved puzzle from the album or a link is checked as a link is. That
an entry's own presses show its target to be reachable is checked each time that it's posed.

## The code

It's in site/src. rules/ has the game and art/ has the drawings, both as plain functions with no vars
or views. state/ has what the page knows, and views/ has what it shows. The solver's lemmas are in
rules/proofs/. The scripts in test/ open the built site in Chromium.

The page uses Stet's look, icons, dialog, tooltips, shortcuts and extra/undo. It leaves these parts:

- extra/data_table, since the chart and the album are pictures, with no columns to sort or filter.
- Toasts, since a hint, a result or a refusal has to stay for as long as it's true.
- Tabs, since every kind of game shares one screen, and the choices fit in one dialog.
