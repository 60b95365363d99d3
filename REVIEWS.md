# Reviews

## 2027-01-09, of 9e5e98d

One small bug. I saw no wrong answer and no panic, and lost no marks except as the gaps below say.

### The bug

**A hint that points out a slip goes at any move, though the slip is still there.**
- Input: in No. 1 with nothing saved, shade B1 black and press *Hint*. It says "A slip. B1 has the wrong
  shade.", and outlines B1. Now shade D4 black, which is right.
- Right answer: the hint stays. README.md says that a hint "explains the next step from your own marks,
  or points out a wrong one. It stays until you've taken that step, or changed a mark that was there
  when you asked." D4 was blank, and B1 is still black.
- What it did: the hint and the outline went, and the box went back to "Find the honest mirror", just
  as it does once the slip is mended. The hint for a wrong link, Sky's B3 ≠ B4, goes in the same way.

### Gaps, for the owner to decide

README.md rules none of these out, and I saw each one.

1. ***Start over* can lose a game for good.** It doesn't ask, and it's beside *Redo*. In No. 18, take
   twelve hints, press it, open No. 2 and go back. The board has just its givens, and Undo is disabled.
2. ***Rule it out* makes a wrong sure mark from an earlier wrong one, with no warning.** In No. 1, shade
   B1 black. Open a trial and shade A2 white, which is right. The page says "Your supposition breaks a
   rule without any other trial mark, so you can rule it out." That leaves A2 a sure black, and no alarm.
3. **"Another trial mark may be to blame" is said when there's no other.** In No. 1, name Amber as
   honest, open a trial and link A3 ≠ B3, which is right. It's the sure name that's wrong.
4. **A game with no marks can outlast a half-done one.** Save No. 18 with A1 black, and then 99 unsolved
   puzzles whose one move was undone. A move in No. 1 drops No. 18's marks, and keeps the 99 blank games.
5. **Saved text that's cut short loses every game and ✓, and the page doesn't say so.** The old text is
   kept under `progress.unread`. I could only bring this about by editing the storage.

### What I tried

All but the last of these used the released page, in Chromium.

- **Random play,** about 32,000 presses over the gallery and 20 daily and endless puzzles, on a desktop
  and at 360 by 740. A separate model checked reflections, the one answer, givens, circles, wins, sure
  marks in a trial, hints, *Rule it out*, what's saved, and that the phone's buttons show.
- **Saving:** two tabs, a frozen tab, Back to a cached page that another tab had overtaken, storage
  that's full or refused, and a trial through another puzzle and a reload.
- **Dates and addresses:** seven time zones, Thai, Persian and Arabic settings, a leap day, a change of
  zone and a sleep with *Puzzles* open, and twenty odd addresses, up to the largest seed.
- **Mishaps:** a puzzle maker that's slow, or fails and comes back, double clicks in *Puzzles* and on a
  trial's buttons, and playing by the keyboard.
- **Names,** with each mirror chosen, in the gallery and 60 daily puzzles, at both sizes. None met a
  row's number, a column's letter or a focus ring. The worst that a bead did was to cover about a fifth
  of Jade's name, in daily-gentle-2027-02-08 with Lime chosen.
- **Endless puzzles,** in tests that I didn't commit. Every bead had room in 6,000 of them. Hints won
  3,000 more, from the start and from random marks.

## 2027-01-09, a second look, of eac9936

Two more bugs. One loses marks, though it takes a rare start, and the other is a blemish. I saw no wrong
answer and no panic. The code is the same as in the review above, so its bug and gaps still stand.

### The bugs

**1. A tab can stop saving until it's reloaded, though there's room, and lose all that's played in it.**
- Input, with nothing saved:
  1. In No. 18, shade A1 black.
  2. Fill the site's localStorage under another key, as another page of the same site could. Shade B1.
     The page rightly says "Your changes couldn't be saved on this device." Press *Dismiss*.
  3. Delete that key. In a second tab, open No. 1, shade B1, and close the tab.
  4. In the first tab, win No. 18 by hints. *Puzzles* says "1 of 18 solved". Reload.
- Right answer: No. 18 is won, and counts as solved. README.md says "Your marks are kept by the browser
  for a hundred puzzles", and the storage was all but empty throughout step 4.
- What it did: No. 18 came back with just A1, and *Puzzles* said "0 of 18 solved". No move of step 4
  was saved, and the warning never came back. A move in another puzzle in that tab isn't saved either.
  Without *Dismiss*, the warning stays and the same moves are lost. Without the second tab, the next move
  saves everything, as it should.

**2. On a tablet held sideways, *Start over* runs off the screen.**
- Input: open No. 1 on a touch screen of 1180 by 820.
- Right answer: the six commands fit their row, as they do with a mouse at that size. A test says "the
  commands fit their row at every width".
- What it did: the button ran from x = 1154 to 1198, so the screen's edge cut its icon in half, and the
  page scrolled sideways. With touch, the row is 42 pixels too long at every width that I tried from
  1152 to 1496. It also passes the screen's edge at 1194 by 834, at 1366 by 1024, and at widths of 480
  to 500.

### Gaps, for the owner to decide

1. **Nothing on the page leads back to a half-done endless puzzle, or an earlier day's.** Press
   *Fiendish 7×7*, make a move, make one in No. 1, and come back in a new tab. The fiendish marks are
   saved, but *Puzzles* doesn't list the game, so it takes its address. Yesterday's daily puzzle is out
   of reach in the same way once there's a move in today's.
2. **A page from before trials wipes a trial off an open board.** README.md names the loss in storage.
   With a trial open in No. 18, I shaded a cell of No. 1 in a tab that ran 00a1923. The trial left the
   first tab's board without a word, and Undo was disabled.
3. **A phone held sideways never shows the whole board.** At 844 by 390, a 7×7 board is 608 pixels tall,
   and a hint's box starts 813 down the page, so a hint can't be read beside its cells.
4. **A screen reader isn't told which mirror has the ★,** unless its card is open or it's a trial mark. In
   No. 1, name Ruby and press Escape. Both of its buttons still say "Ruby mirror, no number".
5. **In forced colors, a card shows no shades.** In No. 6, Jade's white A4, black A5 and blank C4 look
   alike there. The board keeps its colors.

### What I tried

All of it used the released page, in Chromium. Touch and screen sizes were emulated.

- **A year of daily puzzles,** from 2027-01-09, in one tab. Each had its day's size and no two were alike.
  Hints won them all, with *Show me* and *Rule it out* at each supposition, and only the gentle ones had
  none. That left 100 saved games and 365 solved. The slowest took under half a second to open.
- **Screens:** 23 sizes, the commands' row at every fourth width from 320 to 1496 with and without touch,
  other font sizes, and forced colors. The ticket's case 7 held with every mirror chosen in turn.
- **Fingers:** 1,452 taps of three widths on the middles of cells, with each mirror of three pictures
  chosen. None went to a bead or a number. A second press on the *Do it for me* that wins skips nothing.
- **An upgrade:** a build of 00a1923, from before trials and the week, beside this one. Eleven addresses
  kept their puzzles and their saved shades.
- **Saving:** a failed save followed by another tab's move or another puzzle, and a hundred large games
  with the processor slowed six times, where a move took at most a quarter of a second.
- **Folders:** nested ones, names with spaces, `é`, `%` and `#`, `index.html` in the address, and extra
  parameters. Links, reloads and the puzzle maker worked in each.
- **The keyboard's focus,** as the buttons of a hint and a trial come and go. The shortcuts kept working.
