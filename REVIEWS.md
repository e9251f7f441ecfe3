# Reviews

## 2027-01-08, at 1f4bd93

The review found two forms that are played in the wrong order, and one small fault on a phone. It
found none in the bar numbers themselves.

### What was tried

All of it was in Chromium, on the built page. The phone was emulated, and nobody listened.

- About 3,800 random edits by mouse and keys, with undo and redo. The numbers, totals and lengths
  agreed with a separate model, and so did the clicks in 211 audio files. Nothing panicked.
- 21 forms with repeats, endings and jumps, read by hand.
- A rising loop with a count-in, a pickup and a fermata, timed as it played.
- Odd numbers, lengths and meters. Leaving a half-typed field by a click, a tap, Undo or a reload.
- Files that were opened twice, cut short, too long, older or newer. Deleting a piece and undoing
  that. Two tabs, full storage and unreadable storage.
- 500 written bars and 2,000 played. An edit took up to 0.6 s, and a chart of 2,000 rows 1.8 s.
- The chart in print, and four-digit numbers on a phone.

### Bugs

Bars are in 4/4 at quarter = 120.

**1. After a D.C., a repeat is played again if a D.S. al Coda comes on the way to it.** A scherzo
with its own D.S. and coda, followed by a trio, has this form.

- Input: eight bars. Bar 1 has a segno, bar 2 a To Coda, and bar 3 a D.S. al Coda. Bar 4 has the coda
  sign and opens a repeat. Bar 5 is a first ending that closes it, and bar 6 a second ending with a
  Fine. Bar 8 has a D.C. al Fine. Neither jump has *Take the repeats again*.
- Right: 1 2 3 1 2 4 5 4 6 7 8, and then 1 2 3 1 2 4 6, ending at 0:36.0. README.md and Help say that
  after a jump, repeats are left out and the last ending is taken. This repeat was played in full
  before the D.C., and without the D.S. the page does leave it out.
- Seen: after bar 8 it plays 1 2 3 1 2 4 **5 4** 6, and ends at 0:40.0. There's no warning. A mark on
  bar 4 gets a fourth row in the chart.

**2. After a jump, both endings are skipped if they're marked "1. 3." and "2."**

- Input: five bars. Bar 1 opens a repeat. Bar 2 has endings 1 and 3, and closes it. Bar 3 has ending
  2. Bar 4 has a plain D.C.
- Right: 1 2 1 3 4, and then 1 3 4 5, since README.md and Help say that the last ending is taken. A
  band might take the "3." first, as in 1 2 1 3 4 5, but it wouldn't skip both.
- Seen: 1 2 1 3 4, and then **1 4** 5, with no warning. With a Fine on bar 3 and a D.C. al Fine, the
  piece is refused as endless, because "no Fine stops it".

**3. On a phone, the first drag or tap on *As played* after typing does nothing.**

- Input: twelve bars. Type 201 in the first one's *Number*, and don't press Enter. Drag a finger from
  the second played bar to the sixth.
- Right: the number is saved, and bars 202 to 206 are looped, as README.md says of a drag.
- Seen: the number is saved, but there's no loop. A second drag makes it. A tap after typing a tempo
  likewise leaves the playhead where it was, though a mouse's click moves it.

### For the owner to decide

Each of these was seen, and could get in a user's way. README.md gives all but the third.

- **May two bars share a number?** They can't now, so some edits that the ticket allows are refused.
  With 57 to 60 and a typed 61, no bar can be added after 58. With 57 to 60 and then 1 to 4, the 57
  can't be cleared, and its bar can't be deleted. A trio that starts again from 1 needs its own piece.
- **Should adding a mark move a jump without a word?** With A on bar 1 and "Back to A" on bar 6, a
  new A on bar 4 takes the jump. Renaming a mark to the same effect is refused.
- **Should tabs share the open piece?** Turning to another piece in a second tab turns the first tab
  too. That stops its click, drops its loop and empties its undo, though nothing was edited.
- **Should typing a number stop the click?** It pauses, as any edit does. The ticket says that
  numbering changes no click.
- **Should a pickup pass its number on?** Type 57 on the first bar and then make that a pickup, and
  the piece counts from 1 again. Only that bar's panel says that the 57 is set aside.
