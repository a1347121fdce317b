# Fish Into Birds

Fish Into Birds is a puzzle that you play in a browser, on a floor of interlocking creatures. Every
creature's bump is its neighbor's dent, so pressing one reshapes the creatures behind it, and fish
turn into birds. You try to match a target in as few presses as you can. You can also make patterns
of your own, save them as prints, and send them to friends as puzzles.

## Run it

You need Stet, and Node 22.15 or later. Run this in the project's folder, and then open
http://127.0.0.1:8080.

    stet run --watch

Stet's pages are experimental, and this one has been tried only in Chromium.

## Win a puzzle

Choose Puzzles, and then "2. Crosscurrent". The floor starts as twelve fish, and the target is
beside it. Here F is a fish, B is a bird, and c is a changeling, which is halfway between them.

    The start    After the nose    After the fin, which is the target
    F F F F      F F F F           F c F F
    F F F F      c c c c           c B c c
    F F F F      F F F F           F c F F

1. Click the nose of the fish in row 2, column 1, which is the bump on its left. The push travels to
   the right, and the whole row turns into changelings.
2. Click the fin of the fish in row 3, column 2, which is the bump under it. The push travels up,
   and a bird hatches where the two pushes cross.
3. The page says "Matched in 2 presses. It can't be done in fewer." and gives you three stars.
4. Choose "Save pattern", and then "Save SVG". The browser saves crosscurrent.svg, a print of the
   floor whose caption is "Crosscurrent" and "Fish Into Birds, matched in 2 presses".

## How to play

From here on, a rule in **bold** is one that must always hold.

### The floor

1. **Neighbors share one outline, with no gap or overlap, even while they're changing.**
2. **A creature's kind depends only on its four edges,** which are its shape. An edge bends to the
   sea (left or down) or to the sky (right or up). With 0 or 1 to the sky it's a fish, with 2 a
   changeling, and with 3 or 4 a bird. The page's chart shows all sixteen shapes.
3. **A push stops at the first edge that's already bent in its direction,** or else at the rim.

To press a bump, click or tap it. Point at it first to see how far its push would go. With a
keyboard, Tab to the floor, choose a bump with the arrow keys, and press Enter.

A dent in the rim is nobody's bump, so it can't be pressed. A double click is one press. A bump that
a push is still moving takes no click until it arrives, though the keyboard needn't wait.

### Winning

**You win exactly when the floor matches the target.** A token on a creature shows what it still has
to become. A floor that matches takes no more presses until you undo or restart.

Par is the fewest presses that match the target, and earns three stars. Up to two more presses earn
two. Undo, Restart and Hint cost nothing, and Undo goes back up to 1,000 steps. Some pushes can't be
pushed back, so the page says when the target is out of reach.

### What to play

Puzzles offers three kinds of game. The journey is fifteen set puzzles, the open sea has endless new
ones in three sizes, and free play has no target. You can leave a game and come back to it, and the
browser also keeps your best scores on the journey.

### Pins

A pin protects a creature that you've got right. The Pin button, or the key P, is on or off in any
kind of game. While it's on, a click or tap on a creature pins or unpins it and presses nothing, and
so does Enter or Space on one of its bumps. You may pin any number, even on a floor that's won, and
a double click counts once.

- **No press changes the shape of a pinned creature.** A press that would is refused whole, so it
  changes nothing and isn't counted. The page says "That creature is pinned." if the bump was that
  creature's own, and otherwise says which one is in the way. That stays, beside any hint or result,
  until the floor or a pin changes.
- **Pinning or unpinning never changes the floor, the count or anything saved,** and it's no step
  for Undo. Prints, entries and links have no pins.
- Undo, Redo and Restart take the pin off any creature whose shape they change, and never put one
  back. A creature that's pinned during a push keeps the shape that the push is giving it.
- Pointing at a bump shows no push while Pin is on, or if a pin would refuse it.
- Par, stars, hints and "out of reach" take no account of pins, so a hint may need one taken off.
- Each tab has its own pins. Opening another game or reloading clears them and turns Pin off.

### The album

Save can also add any game that has a press to your album, under a name and in the colors that you
chose. The album holds 30 entries, newest first. It refuses a game whose starting and finished
floors are an entry's, edge for edge, and names that entry. **An entry's name, colors and floors
stay as you added them until you remove it, whatever you do in any tab.** Each has these buttons:

- Play poses it as a puzzle with a best score of its own. Its par is the fewest presses, however
  many you took. An entry that's all fish would start out won, so it has no Play and no link.
- "Copy link" gives an address to send to a friend, which opens as a "Shared puzzle" and has no best
  score. It holds the entry's name, starting floor and target, and none of your presses.
- Print saves its SVG.
- "Keep shaping" opens its floor as a new free-play pattern, with its presses to undo.
- Remove asks first, and takes the entry's game and score with it.

**Every puzzle from the album or from a link, however the link was altered, starts unwon and can be
won in its par and in no fewer.** After one of those, "Next puzzle" opens Puzzles.

## The fine points

### Kept games

**A game comes back with exactly the floor and the count that you left, so leaving never improves a
score.** Its presses are still there to undo.

- Each journey puzzle and each entry keeps its game while that has a press and isn't won, and its
  card then says "In progress". The card or "Next puzzle" brings a journey game back, and Play an
  entry's. One that's won, restarted or undone to 0 presses opens at its start.
- Each size of open sea keeps one puzzle, as it stands, from its first press until it's won, even at
  0 presses. A new puzzle of that size takes its place at its first press. Puzzles offers it, as in
  "Back to The Reef", unless that very game is on the floor.
- One shared puzzle is kept, like one more size of open sea. Its link resumes it too.

**Nothing that you do in one journey puzzle, one size of open sea or free play changes the game
that's kept for another, in any tab,** though free play has just one kept pattern. **Playing an
entry or a link never changes a score or a kept game of the journey, the open sea or another entry,
whatever its name.**

### The kept pattern

**"Back to your pattern", under Puzzles, gives exactly the floor and the count of the free-play
pattern that you last left or restarted, in any tab,** as the points below define that. Only one is
kept, so add any that you want for good to the album.

- Leaving a floor with no press changes nothing that's kept, and nor does a reload or a refused
  link. A floor from "Keep shaping" has the entry's presses, so leaving it replaces the kept pattern
  even with no new one.
- The pattern that was played last also counts as left once another tab plays or opens a game. So
  different presses in two tabs on one pattern replace the kept one.
- Where one step leaves two different patterns, the one on that tab's own floor is kept.
- A tab that has only fallen behind another on the same pattern doesn't erase the later presses.
  After an Undo, a tab hasn't only fallen behind. Leaving then keeps its own floor, and the later
  presses are only in the other tab until that leaves too.

### Tabs and reloads

- All tabs share the kept games, the scores and the album. Where two play the same puzzle or size,
  the latest press, Undo, Redo or Restart decides what's kept. Opening a puzzle or reloading changes
  no kept game.
- The page opens on the game that you played or opened last, in any tab.
- Choosing the game that's on the floor counts as opening it, and keeps its Undo, Redo and pins.
  Following its link keeps its pins, but not its Redo.
- A tab that's playing an entry when it's removed can finish, even after a reload, and nothing is
  recorded.

### When a save fails or is damaged

- If the browser can't save, the page says so and play goes on. Games are then kept only until the
  tab is reloaded or closed. A pattern that's left, or a score that's won, while storage is full may
  be lost. If the browser can't save a new entry, the dialog says so and it isn't added.
- A saved last game whose puzzle doesn't exist opens the first one. Saved presses that the rules
  refuse are skipped, and a saved puzzle from the album or a link is checked as a link is.
- A saved best that's below par counts as no score, on the journey and in the album.
- The kept games of the journey and the open sea are saved together, so if their text can't be read,
  all are lost. So are the journey's scores. The shared puzzle, each entry and each entry's game are
  saved apart. An entry whose text is damaged isn't listed, and doesn't count toward the 30.

### Names

- A name is trimmed, has 1 to 40 characters, and may repeat. A character is what a reader sees as
  one, such as an emoji or an accented letter. But a name of over 4,000 bytes, which takes heaps of
  accents, is refused.
- The name that you type is only for the album, and "Save SVG" uses the game's title.
- **Every allowed name prints to one SVG file.** The file is named for its title, as in
  "sea-wall.svg", less any dots at the start and anything past 200 bytes. If that leaves nothing,
  it's "pattern.svg". The caption has the whole title.
- A name that's only spaces and invisible characters is shown as "Untitled", on the page and in
  prints. It's accepted, saved and sent as it is, and the Name field starts with it as it is. Those
  characters are Unicode's White_Space, its controls (Cc), its Default_Ignorable_Code_Point (such as
  zero-width spaces, joiners, direction marks, variation selectors and Hangul fillers), the blank
  Braille cell U+2800, and U+FFF9 to U+FFFC.

### Links

- With a name of plain letters, a link adds at most 200 characters to the page's address. It leaves
  the address bar once it's followed, so a reload doesn't follow it again.
- A link is refused if it's cut short or unreadable, if its name isn't allowed, if its floor isn't 4
  to 7 wide, 3 to 5 high and all fish, or if its target is all fish or can't be reached. The page
  says so, opens your last game and changes nothing that's saved.
- The longest wait that we can find for a link is 0.3 seconds, with the page's loading, in Chromium
  on a machine that needs 0.15 for an easy one. It came from a search for the slowest, which proves
  no limit. An album with 30 entries of that puzzle takes 2 seconds to open, since each is solved.

## What's proved

A proof covers every input, where a test tries some. The proofs are about the rules, and not the
page that uses them. What the page draws, which rule a click calls, and what's saved and when are
only tested, except under "Saving and removing". So is the floor that a kept game or an entry gets
back from its saved presses. Nor does any proof say that a call finishes, or how soon. The files
named here are in site/src.

### The floor and the game

- For rule 1, a creature's outline is its four sides, joined at its tile's corners. Two neighbors'
  outlines have the very same points between them, however far each edge has moved
  (art/outline.stet).
- For rule 2, a tile's shape is read from the four edges round it, and gives the kind that the rule
  says (rules/grid.stet, rules/chart.stet).
- For rule 3, a press flips the pressed edge and those ahead of it, up to the one that stops it, and
  no other edge. The forecast that you see as you point is given exactly those edges, and the one
  that stops them (rules/lane.stet, rules/floor.stet).
- An edge is a bump exactly when it bulges out of some tile, and it's named for that tile and side.
  An edge between two tiles bulges from just one of them (rules/floor.stet, rules/bump.stet).
- With no pins, a press is taken exactly when it's on a bump and the game isn't yet won, and it's
  counted once. One that's refused changes nothing (rules/game.stet).
- A game is won exactly when it has a target and every tile has the target's kind (rules/game.stet,
  rules/spread.stet).
- Hints and "out of reach" come from a solver. On a floor of any size, its presses reach the target,
  no shorter way exists, and it gives up only if there's no way at all (rules/solver.stet,
  rules/route.stet).
- Every open-sea puzzle can be won in its par and in no fewer. That par is at least 4, 7 or 10, by
  its size (rules/open_sea.stet).

### Pinned creatures

These are in rules/pins.stet.

- Pins refuse exactly the presses that would reshape a pinned creature, and those change nothing. A
  press that's taken still follows rule 3, and is counted once.
- The creature that a refusal names is pinned and in the way. If the bump's own creature is pinned,
  it's that one.
- Pinning or unpinning a creature changes no other's pin.
- When one floor replaces another, as at an Undo, a creature keeps its pin exactly when its shape is
  the same.

### Scores and kept games

- Recording a win keeps the lower of that puzzle's old score and the new one, where an old one below
  par counts as none (rules/scores.stet, rules/standing.stet). On the journey, no other puzzle
  gains, loses or changes a score. That a card hides a score below par is only tested.
- Recording a game replaces the one for its journey puzzle or its size of open sea, and no other.
  Recording free play, an entry or a link replaces none of those (rules/shelf.stet).
- A recorded game of the journey, an entry or the open sea is offered back exactly when "Kept games"
  says, and on the same puzzle (rules/shelf.stet, rules/standing.stet). Nothing is proved about
  keeping the shared puzzle.
- Replaying the presses that a game counted, from its start, gives the same floor and count
  (rules/bookmark.stet).
- The pattern that a tab leaves or restarts is the one to keep, with exactly its presses, unless the
  game that was played last or the kept pattern has those and more. A floor with no press never
  takes its place (rules/pattern.stet). Which steps leave a pattern, which presses a tab has undone,
  and that another tab's pattern counts as left are only tested.

### Entries and links

- The rule in bold about every puzzle from the album or from a link is proved. A name, a floor and a
  target make a puzzle exactly when they meet the rules under "Links" (rules/challenge.stet).
- A game may be added exactly when it has a press and an allowed name, and the album has room and no
  entry with the same floors. The entry has the game's starting floor and presses and the chosen
  colors, and is the newest (rules/entry.stet).
- An entry's puzzle has its name and starting floor, and its finished floor's kinds as the target.
  It has no puzzle exactly when those are all fish (rules/entry.stet).

Trimming a name, and what counts as an allowed name or as all fish, are only tested.

### Saving and removing

- The step that pins or unpins a creature saves nothing (state/pinning.stet). That a click with Pin
  on does nothing else, to the floor, the count or what's saved, is only tested.
- When an entry's game is recorded, the save is addressed to that entry's game and score
  (state/album.stet). That the right game and score get saved, and that neither the entry itself nor
  another's game or score is disturbed, are only tested.
- The file name that's made from a title ends in ".svg", and has at most 204 bytes (art/print.stet).
  That a print is saved under it, and what the browser makes of it, are only tested.
- Remove acts only after a yes (app.stet). That it takes just the entry that it asked about, and
  that nothing else erases one, are only tested.

## What's only tested

- An outline never crosses itself, which is the rest of "no gap or overlap". Every side, and every
  pair of sides, is tried at all its positions, as a chain of 25 straight lines. Another test reads
  back the seams that are drawn on one floor while two pushes cross.
- A click on a bump presses that bump. In Chromium, the pointer sweeps over bumps at rest, in all 48
  ways that one can meet another edge. It also tries edges that are moving and the bumps beside
  them, and double clicks.
- Each of the journey's puzzles has the solver's par, and those and 120 generated ones start as all
  fish.
- A saved game comes back on the same puzzle. The journey, and 20 seeds for each size and for free
  play, are compared with fingerprints of what they were (rules/choice.tests).
- Undo, Redo, Restart, reloads and pins agree with a plain model in random play, in which pinning
  and refused presses save nothing (state/play.tests). Other tests try which puzzle a win is
  recorded for, its stars, what clears pins, and clicks and taps beside a neighbor's bump. On all
  sixteen shapes, a pin is clear of the token and the eye.
- Games, the pattern and entries are kept by the rules above, and playing one disturbs no other. Two
  tabs play at random against plain models (state/kept_games_model.tests, state/kept_pattern.tests,
  state/sharing.tests). Other tests try earlier versions' saves, damaged ones, a full storage and a
  full album.
- A link reads back as it was sent, and fits in 200 characters. The longest with plain letters is
  cut at every place, and another is altered at every place (rules/link.tests). Links that were made
  to be slow take the built page under a second (test/slow_links.mjs).
- An invisible name is shown, saved and sent as "Names" says (state/naming.tests).
- A print's sheet holds the floor at every size, each creature is clipped to its own outline, and
  every part is there in all four color schemes. Chromium saves the prints of 28 names, most of them
  awkward (test/print_names.mjs).
- Page tests cover the rest of what the page shows and does. They read back the creatures, the
  chart, the target, the forecast, the hints and the cards, try the keyboard, and play the example
  under "Win a puzzle".

Each eye is tested to lie inside its creature at rest, but the drawings were judged by eye. The
sound's notes are tested, but nobody has heard them.

A few things that only a bug could break are checked as the page runs. A target has to be the size
of its floor, a tile has to be on the floor, and a forecast has to start at a bump. Each time that
an entry is posed, the solver has to find its target within reach.

## The code

    stet test           # runs the tests, some of them in Chromium
    stet test --scripts # also times the built page and saves its prints, in Chromium
    stet prove          # proves the claims
    stet release        # writes the site to site/dist

The code is in site/src. rules/ has the game and art/ has the drawings, both as plain functions with
no vars or views. state/ has what the page knows, and views/ has what it shows. The solver's lemmas
are in rules/proofs/, and the scripts in test/ open the built site in Chromium.

A game is opened and played in state/play.stet, and `save_step` in state/progress.stet lists all
that a step saves. The page tests are beside the code, a file to a subject, and share the helpers in
page_helpers.tests. Spec functions, such as those in rules/route.stet, and the tests' models stay
apart from the code that they check, so that one slip can't change both.

The code has some words of its own:

- A *lane* is the edges that one push can travel through, across one row or one column.
- A *shape* is one creature's four edges, while a *pattern* is a whole free-play game.
- A *spread* is a kind of creature for each tile, as in a target. A *school* is a floor of fish that
  a game can start on.
- A *choice* says what's being played, and is enough to set its puzzle up again. A *bookmark* is a
  choice and its presses, which is how a game is saved.
- A *step* is an opening, a press, an Undo, a Redo or a Restart.
- The *last game* is the one that any tab played or opened last. It's saved under the key
  "bookmark".
- The *shelf* holds the kept games of the journey and the open sea. A *berth* is its place for one
  game, and there's one for each journey puzzle and each size.
- A *challenge* is a puzzle that a player made, which comes from an entry or a link.
- A *standing* is an entry's latest game and its best score.

The page uses Stet's look, icons, dialog, tooltips, shortcuts and extra/undo. It leaves these parts:

- It has no extra/data_table, since the chart and the album are pictures, with no columns to sort or
  filter.
- It has no toasts, since a hint, a result or a refusal has to stay for as long as it's true.
- It has no tabs, since every kind of game shares one screen, and the choices fit in one dialog.
