# Reviews

## 2027-01-08, at 430bd85

I played the built page in Chromium, by mouse, by keyboard and by touch at 360 wide. I tried pins
during a push and on a won floor, two tabs, a full storage, damaged saves, a full album, odd names
in prints and links, and links built to be slow. In 1,380 random steps on linked puzzles, the floor,
the count, the pins, par, wins and "out of reach" all agreed with a separate model. I found no bug
in pins or in pushes.

### Bugs, worst first

1. **With free play in two tabs, the pattern that you leave is lost for good.**
   - Input: in one tab, choose New school and make five presses. In a second, choose New school and
     make one. Back in the first, with its five presses still on the floor, open Crosscurrent, and
     then choose "Back to your pattern".
   - Right: the five presses. README.md says that a pattern isn't dropped, and that the last one
     "that you left or restarted, in any tab" is kept. The other is still open in its own tab.
   - Seen: the second tab's one press. The five are nowhere in storage, and nothing warned of it.
     Restart and a reload, in place of opening Crosscurrent, lose them too. README.md also counts a
     pattern as left once any tab goes on, but this one was left again, or restarted, after that.
2. **A pattern comes back with presses that you had undone.**
   - Input: in one tab, choose New school and make three presses. Open Crosscurrent, choose "Back to
     your pattern", and Undo once. Open Crosscurrent, and choose "Back to your pattern" again.
   - Right: the floor at 2 presses, since "a game comes back with exactly the floor and the count
     that you left".
   - Seen: the floor at 3 presses.
3. **Print saves nothing for some names that the album accepts.**
   - Input: add an entry whose name is 32 flags (🇳🇱), which is 256 bytes, and choose Print.
   - Right: its SVG is saved, since a name may have 40 characters, and an emoji counts as one.
   - Seen: no file, and no word from the page. 40 flags fail too, and 29 work. That was Chromium on
     Linux, saving straight to its download folder.
4. **A reload can miss the game that was opened last.**
   - Input: open Crosscurrent in one tab, and then Breakwater in a second. In the first, choose
     Crosscurrent's card again, and reload.
   - Right: Crosscurrent, since "the page opens on the game that you played or opened last".
   - Seen: Breakwater. No game is lost.

### For the owner to decide

- **Should a link be able to freeze the page?** No claim limits the solver's time, and the two links
  below were made by hand to be slow. The first froze the page for 14 seconds before it was refused.
  The second opens at once, but pressing the fin in row 4, column 7 froze it for 7 seconds, and so
  did the next visit, which resumes that game. Puzzles made in free play took far less work.

      /#puzzle.SGVsbG8.10101010-10101010-10101010-10101010-10101010.000000-000000-000000-000000-000000-000000-000000.ccccccc-FFFFFFF-FFFFFFF-FFFFFFF-FFFFccB
      /#puzzle.SGVsbG8.10101010-10101010-10101010-10101010-10101000.000000-000000-000000-000000-000000-000000-100000.FFFFFFF-FFFFFFF-FFFFFFF-FFFFFFF-FFFFFFB

- **Should a mere look at an entry cost the kept pattern?** Make a pattern, choose Keep shaping on
  an entry, press nothing, and open a puzzle. "Back to your pattern" now gives the entry, which was
  safe in the album, and your own pattern is gone. That follows README.md, but nothing warns of it.
- **Should one damaged byte lose every kept game?** With the last character cut from the saved text,
  both unfinished journey games went from their cards, without a word. README.md names this gap.
- **README.md's question about the changeling with four dents can be closed.** No game can have one.
  Every floor starts as all fish, and no push gives a creature two opposite dents that it didn't
  have, which I checked for every row and column that a floor can have. So every creature has a
  bump, by which a keyboard can pin it.

## 2027-01-08, a second review, at fa7676f

I played the released page in Chromium, and looked where the review above didn't. I found two small
bugs. The code is unchanged, so that review's four are still open.

These all behaved:

- The whole journey and each size of open sea, won at par by following the hints.
- Shortcuts while a dialog is open, a held Enter on Remove, and taps with a wide finger.
- A double click whose second half lands on Restart, and a double tap that ends on the yes of Remove.
- Back and Forward, a return to a cached page, and links that have a query or come during Remove.
- Plain HTTP, blocked storage, a game of 20,000 presses, forced colors, and phones 320 wide or on
  their side.
- Names with control characters or right-to-left text, through prints, links and reloads.
- The sound's notes, as they're sent to the browser. I didn't hear them.

I also counted the work of a copy of the solver, on over a million positions from random patterns
like free play's. The worst took about 1/3,000 of the work of the 14-second link above.

### Bugs, worst first

1. **A pattern of one press isn't kept when it's restarted.**
   - Input: with nothing saved, choose New school, make one press, Restart, reload, and open Puzzles.
   - Right: "Back to your pattern", with that press. README.md says that the last pattern "that you
     left or restarted" is kept, and it is if you leave after one press, or restart after two.
   - Seen: no "Back to your pattern". If an older pattern was kept, the button gives that one.
2. **A name that's only dots prints to a file with no extension.**
   - Input: add an entry named `...` or `.`, and choose Print.
   - Right: a file that ends in `.svg`, as for `Wait...` or `???`, so that it opens as a picture.
   - Seen: a file called just `svg`. That was Chromium on Linux, saving straight to its download
     folder.

### For the owner to decide

- **Should a storage that's full for a while cost a pattern that was already saved?** Make five
  presses in free play, fill the storage, and open Crosscurrent. The page says that it couldn't
  save, and the saved pattern is erased. Dismiss that, make room, press once and reload: the press
  in Crosscurrent was saved, but the pattern is gone. A journey score that's won while the storage
  is full is likewise not saved by later presses. README.md allows both.
- **Should two tabs on one pattern cost the kept one?** Leave a pattern, choose New school, and make
  two presses. Open a second tab, which shows the same pattern, and make a different press in each.
  "Back to your pattern" now gives the first tab's floor. The pattern that you left is gone without
  a warning, though neither tab has left or restarted another.
- **Should one damaged byte lose every best score?** With the last character cut from the saved
  scores, both that I had went from their cards, without a word. README.md names this gap only for
  kept games.
