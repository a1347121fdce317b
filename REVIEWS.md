# Reviews

## 2027-01-08, at 430bd85

I played the built page in Chromium, by mouse, by keyboard and by touch at 360 wide. I tried pins
during a push and on a won floor, two tabs, a full storage, damaged saves, a full album, odd names
in prints and links, and links built to be slow. In 1,380 random steps on linked puzzles, the floor,
the count, the pins, par, wins and "out of reach" all agreed with a separate model. I found no bug
in pins or in pushes.

### Bugs, worst first

1. **With free play in two tabs, the pattern that you leave is lost for good.**
   - Input: in one tab, choose New school and make five presses. In a second, choose New school and
     make one. Back in the first, with its five presses still on the floor, open Crosscurrent, and
     then choose "Back to your pattern".
   - Right: the five presses. README.md says that a pattern isn't dropped, and that the last one
     "that you left or restarted, in any tab" is kept. The other is still open in its own tab.
   - Seen: the second tab's one press. The five are nowhere in storage, and nothing warned of it.
     Restart and a reload, in place of opening Crosscurrent, lose them too. README.md also counts a
     pattern as left once any tab goes on, but this one was left again, or restarted, after that.
2. **A pattern comes back with presses that you had undone.**
   - Input: in one tab, choose New school and make three presses. Open Crosscurrent, choose "Back to
     your pattern", and Undo once. Open Crosscurrent, and choose "Back to your pattern" again.
   - Right: the floor at 2 presses, since "a game comes back with exactly the floor and the count
     that you left".
   - Seen: the floor at 3 presses.
3. **Print saves nothing for some names that the album accepts.**
   - Input: add an entry whose name is 32 flags (🇳🇱), which is 256 bytes, and choose Print.
   - Right: its SVG is saved, since a name may have 40 characters, and an emoji counts as one.
   - Seen: no file, and no word from the page. 40 flags fail too, and 29 work. That was Chromium on
     Linux, saving straight to its download folder.
4. **A reload can miss the game that was opened last.**
   - Input: open Crosscurrent in one tab, and then Breakwater in a second. In the first, choose
     Crosscurrent's card again, and reload.
   - Right: Crosscurrent, since "the page opens on the game that you played or opened last".
   - Seen: Breakwater. No game is lost.

### For the owner to decide

- **Should a link be able to freeze the page?** No claim limits the solver's time, and the two links
  below were made by hand to be slow. The first froze the page for 14 seconds before it was refused.
  The second opens at once, but pressing the fin in row 4, column 7 froze it for 7 seconds, and so
  did the next visit, which resumes that game. Puzzles made in free play took far less work.

      /#puzzle.SGVsbG8.10101010-10101010-10101010-10101010-10101010.000000-000000-000000-000000-000000-000000-000000.ccccccc-FFFFFFF-FFFFFFF-FFFFFFF-FFFFccB
      /#puzzle.SGVsbG8.10101010-10101010-10101010-10101010-10101000.000000-000000-000000-000000-000000-000000-100000.FFFFFFF-FFFFFFF-FFFFFFF-FFFFFFF-FFFFFFB

- **Should a mere look at an entry cost the kept pattern?** Make a pattern, choose Keep shaping on
  an entry, press nothing, and open a puzzle. "Back to your pattern" now gives the entry, which was
  safe in the album, and your own pattern is gone. That follows README.md, but nothing warns of it.
- **Should one damaged byte lose every kept game?** With the last character cut from the saved text,
  both unfinished journey games went from their cards, without a word. README.md names this gap.
- **README.md's question about the changeling with four dents can be closed.** No game can have one.
  Every floor starts as all fish, and no push gives a creature two opposite dents that it didn't
  have, which I checked for every row and column that a floor can have. So every creature has a
  bump, by which a keyboard can pin it.
