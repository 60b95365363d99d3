# Reviews

## 2027-01-09, of 9e5e98d

One small bug. I saw no wrong answer and no panic, and lost no marks except as the gaps below say.

### The bug

**A hint that points out a slip goes at any move, though the slip is still there.**
- Input: in No. 1 with nothing saved, shade B1 black and press *Hint*. It says "A slip. B1 has the wrong
  shade.", and outlines B1. Now shade D4 black, which is right.
- Right answer: the hint stays. README.md says that a hint "explains the next step from your own marks,
  or points out a wrong one. It stays until you've taken that step, or changed a mark that was there
  when you asked." D4 was blank, and B1 is still black.
- What it did: the hint and the outline went, and the box went back to "Find the honest mirror", just
  as it does once the slip is mended. The hint for a wrong link, Sky's B3 ≠ B4, goes in the same way.

### Gaps, for the owner to decide

README.md rules none of these out, and I saw each one.

1. ***Start over* can lose a game for good.** It doesn't ask, and it's beside *Redo*. In No. 18, take
   twelve hints, press it, open No. 2 and go back. The board has just its givens, and Undo is disabled.
2. ***Rule it out* makes a wrong sure mark from an earlier wrong one, with no warning.** In No. 1, shade
   B1 black. Open a trial and shade A2 white, which is right. The page says "Your supposition breaks a
   rule without any other trial mark, so you can rule it out." That leaves A2 a sure black, and no alarm.
3. **"Another trial mark may be to blame" is said when there's no other.** In No. 1, name Amber as
   honest, open a trial and link A3 ≠ B3, which is right. It's the sure name that's wrong.
4. **A game with no marks can outlast a half-done one.** Save No. 18 with A1 black, and then 99 unsolved
   puzzles whose one move was undone. A move in No. 1 drops No. 18's marks, and keeps the 99 blank games.
5. **Saved text that's cut short loses every game and ✓, and the page doesn't say so.** The old text is
   kept under `progress.unread`. I could only bring this about by editing the storage.

### What I tried

All but the last of these used the released page, in Chromium.

- **Random play,** about 32,000 presses over the gallery and 20 daily and endless puzzles, on a desktop
  and at 360 by 740. A separate model checked reflections, the one answer, givens, circles, wins, sure
  marks in a trial, hints, *Rule it out*, what's saved, and that the phone's buttons show.
- **Saving:** two tabs, a frozen tab, Back to a cached page that another tab had overtaken, storage
  that's full or refused, and a trial through another puzzle and a reload.
- **Dates and addresses:** seven time zones, Thai, Persian and Arabic settings, a leap day, a change of
  zone and a sleep with *Puzzles* open, and twenty odd addresses, up to the largest seed.
- **Mishaps:** a puzzle maker that's slow, or fails and comes back, double clicks in *Puzzles* and on a
  trial's buttons, and playing by the keyboard.
- **Names,** with each mirror chosen, in the gallery and 60 daily puzzles, at both sizes. None met a
  row's number, a column's letter or a focus ring. The worst that a bead did was to cover about a fifth
  of Jade's name, in daily-gentle-2027-02-08 with Lime chosen.
- **Endless puzzles,** in tests that I didn't commit. Every bead had room in 6,000 of them. Hints won
  3,000 more, from the start and from random marks.
