# Fish Into Birds

A puzzle on a floor of interlocking creatures, where every bump is a neighbor's dent. Press a nose,
a fin, a beak or a wing, and the push travels along its row or column, reshaping each creature that
it passes. Match the target in as few presses as you can, and save the pattern as an SVG print.

It's a web page written in Stet. Stet's pages are experimental, and this one has been tried only in
Chromium. It needs Node 22.15 or later.

    stet run --watch    # serves it at http://127.0.0.1:8080
    stet test           # runs the tests, some of them in Chromium
    stet prove          # proves the claims
    stet release        # writes the site to site/dist

## How to play

- Click or tap a bump. Point at it first to see how far its push would go. With a keyboard, Tab to
  the floor, choose a bump with the arrow keys, and press Enter.
- A token on a creature shows what it still has to become. Par is the fewest presses that match the
  target, and earns three stars. Up to two more presses earn two.
- Undo, Restart and Hint cost nothing. Some pushes can't be pushed back, so the page says when the
  target is out of reach.
- **Puzzles** has a journey of fifteen, endless new ones in three sizes, and free play.
- The browser keeps your best scores on the journey, and the game that you played last. Opening
  another puzzle drops that game.

## The rules

1. **Neighbors share one outline,** with no gap or overlap, even while they're changing.
2. **A creature's kind depends only on its four edges.** An edge bends to the sea (left or down) or
   to the sky (right or up). With 0 or 1 to the sky it's a fish, with 2 a changeling, and with 3 or
   4 a bird. The page shows all sixteen patterns.
3. **A push stops at the first edge that's already bent in its direction,** or else at the rim.

A dent in the rim is nobody's bump, so it can't be pressed. A floor that matches its target takes no
more presses until you undo or restart.

## What's proved

- Two neighbors are given the very same curve for the side between them, however far each edge has
  moved (art/outline.stet).
- Two tiles with the same four edges are the same kind, and that's the kind in rule 2
  (rules/chart.stet).
- A press flips the pressed edge and those ahead of it, up to the first that's already bent its way,
  and no other edge on the floor. The list of moving edges that the forecast is drawn from has
  exactly those (rules/lane.stet, rules/floor.stet).
- A floor matches a target exactly when every tile has the target's kind (rules/spread.stet).
- Each press that's taken is counted once. One that's refused changes nothing, and none spoils a
  game that's won (rules/game.stet).
- Recording a win keeps the lower of the old score and the new one, and never loses or worsens any
  score (rules/scores.stet).

## What's only tested

- That the four sides join into an outline that never crosses itself, which is the rest of "no gap
  or overlap". That's tried for every pattern at rest and halfway, and for a sample of other moments.
- Which four edges belong to a tile, and which edges are bumps.
- That par, the hints and "out of reach" are right. The solver is compared with a search that tries
  every press, for all 729 targets on each of five small floors.
- That each of the journey's puzzles, and 120 generated ones, starts as all fish and is won in par.
- All that the page shows and does. Page tests read back the outlines, the chart, the target, the
  forecast, the scores and the saved file, and try the keyboard, reloads and two tabs.

The eyes, fins and colors were judged by eye. The sound's notes are tested, but nobody has heard them.

## The code

It's in site/src. rules/ has the game and art/ has the drawings, both as plain functions with no vars
or views. state/ has what the page knows, and views/ has what it shows.

The page uses Stet's look, icons, dialog, tooltips, shortcuts and extra/undo. It leaves these parts:

- extra/data_table, since the chart is three groups of pictures, with no columns to sort or filter.
- Toasts, since a hint or a result has to stay for as long as it's true.
- Tabs, since every kind of game shares one screen, and the choices fit in one dialog.
