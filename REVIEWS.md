# Reviews

## 2027-01-08, at 1f4bd93

The review found two forms that are played in the wrong order, and one small fault on a phone. It
found none in the bar numbers themselves.

### What was tried

All of it was in Chromium, on the built page. The phone was emulated, and nobody listened.

- About 3,800 random edits by mouse and keys, with undo and redo. The numbers, totals and lengths
  agreed with a separate model, and so did the clicks in 211 audio files. Nothing panicked.
- 21 forms with repeats, endings and jumps, read by hand.
- A rising loop with a count-in, a pickup and a fermata, timed as it played.
- Odd numbers, lengths and meters. Leaving a half-typed field by a click, a tap, Undo or a reload.
- Files that were opened twice, cut short, too long, older or newer. Deleting a piece and undoing
  that. Two tabs, full storage and unreadable storage.
- 500 written bars and 2,000 played. An edit took up to 0.6 s, and a chart of 2,000 rows 1.8 s.
- The chart in print, and four-digit numbers on a phone.

### Bugs

Bars are in 4/4 at quarter = 120.

**1. After a D.C., a repeat is played again if a D.S. al Coda comes on the way to it.** A scherzo
with its own D.S. and coda, followed by a trio, has this form.

- Input: eight bars. Bar 1 has a segno, bar 2 a To Coda, and bar 3 a D.S. al Coda. Bar 4 has the coda
  sign and opens a repeat. Bar 5 is a first ending that closes it, and bar 6 a second ending with a
  Fine. Bar 8 has a D.C. al Fine. Neither jump has *Take the repeats again*.
- Right: 1 2 3 1 2 4 5 4 6 7 8, and then 1 2 3 1 2 4 6, ending at 0:36.0. README.md and Help say that
  after a jump, repeats are left out and the last ending is taken. This repeat was played in full
  before the D.C., and without the D.S. the page does leave it out.
- Seen: after bar 8 it plays 1 2 3 1 2 4 **5 4** 6, and ends at 0:40.0. There's no warning. A mark on
  bar 4 gets a fourth row in the chart.

**2. After a jump, both endings are skipped if they're marked "1. 3." and "2."**

- Input: five bars. Bar 1 opens a repeat. Bar 2 has endings 1 and 3, and closes it. Bar 3 has ending
  2. Bar 4 has a plain D.C.
- Right: 1 2 1 3 4, and then 1 3 4 5, since README.md and Help say that the last ending is taken. A
  band might take the "3." first, as in 1 2 1 3 4 5, but it wouldn't skip both.
- Seen: 1 2 1 3 4, and then **1 4** 5, with no warning. With a Fine on bar 3 and a D.C. al Fine, the
  piece is refused as endless, because "no Fine stops it".

**3. On a phone, the first drag or tap on *As played* after typing does nothing.**

- Input: twelve bars. Type 201 in the first one's *Number*, and don't press Enter. Drag a finger from
  the second played bar to the sixth.
- Right: the number is saved, and bars 202 to 206 are looped, as README.md says of a drag.
- Seen: the number is saved, but there's no loop. A second drag makes it. A tap after typing a tempo
  likewise leaves the playhead where it was, though a mouse's click moves it.

### For the owner to decide

Each of these was seen, and could get in a user's way. README.md gives all but the third.

- **May two bars share a number?** They can't now, so some edits that the ticket allows are refused.
  With 57 to 60 and a typed 61, no bar can be added after 58. With 57 to 60 and then 1 to 4, the 57
  can't be cleared, and its bar can't be deleted. A trio that starts again from 1 needs its own piece.
- **Should adding a mark move a jump without a word?** With A on bar 1 and "Back to A" on bar 6, a
  new A on bar 4 takes the jump. Renaming a mark to the same effect is refused.
- **Should tabs share the open piece?** Turning to another piece in a second tab turns the first tab
  too. That stops its click, drops its loop and empties its undo, though nothing was edited.
- **Should typing a number stop the click?** It pauses, as any edit does. The ticket says that
  numbering changes no click.
- **Should a pickup pass its number on?** Type 57 on the first bar and then make that a pickup, and
  the piece counts from 1 again. Only that bar's panel says that the 57 is set aside.

## 2027-01-08, at 15d326a

This second review looked mostly at using the page while it plays, and found two bugs there. The
code hasn't changed since the review above, so that one's bugs and questions still stand.

### What was tried

All of it was in Chromium, on the built page. The phone was emulated, and nobody listened.

- Scrolling, dragging, typing and saving 20 minutes of audio while the click plays.
- 1,000 random forms built from a known order, with up to four endings and one jump. The jump and
  its signs fell within repeats and last endings too. Every order and mark's time was right.
- Leaving a half-typed rit. or repeat count with several bars selected. A mark that's too long, from
  an input method. Keys in lists and after menus. Undo and Redo across pieces.
- The slowest and fastest pieces that the limits allow, and endless ones of 500 bars, which were
  refused in under 0.4 s. With 2,000 played bars, the clicks stayed even.
- Printing in dark mode, with long marks and meters, and with Help or the big beat open. A phone on
  its side, and a small window.

### Bugs

Bars are in 4/4 at quarter = 120.

**1. While the click plays, a drag can loop bars that weren't dragged over.** It happens on either
track, when the drag is away from the playhead and a new bar starts during it.

- Input: 96 plain bars, in a window of 1366 by 768. Press Play. As bar 2 starts, scroll *As played*
  to bar 73. A second or so later, take a second to drag from bar 73 to bar 76.
- Right: bars 73 to 76 are looped, as they are after the same drag when paused. SPEC.md and README.md
  say that a drag loops its range.
- Seen: at the barline, the track leaps back to the playhead with the button still held. The loop is
  **bars 37 to 73**, and its count-in starts at once. On *As written*, it's **bars 12 to 73**.
- On a phone, Night Ferry is long enough. A slow drag from bar 11 to bar 14, just after Play, looped
  bar 6 (pass 2) to bar 11.

**2. Pause starts the click again if something has just been typed for a bar.**

- Input: 16 plain bars. Press Play. While it plays, type A in *Mark*, and don't press Enter. Click or
  tap Pause.
- Right: the mark is saved, and the click stops. The button said Pause, and README.md says that an
  edit pauses the click too.
- Seen: the mark is saved, but the click **counts in again and plays on**. A second press stops it.

### For the owner to decide

Each of these was seen, and could get in a user's way. README.md gives the limits behind the last two.

- **Should deleting a bar take its repeat sign without a word?** With six bars, of which 3 to 6
  repeat, deleting bar 3 makes the whole piece repeat from the top. A meter or a tempo there would
  have been passed on to the next bar.
- **Should the Delete key work from *As played*?** In Night Ferry, drag a loop over bars 11 to 14
  there and press Delete, as if to clear it. That deletes bar 1, which is still selected in *As
  written*. There's no message, though Undo is offered.
- **How slow a speaker should it serve?** With Chromium made to report a delay of 0.4 s, the first
  click of the count-in was lost. At 2 s, as a network speaker may have, the beat went on with no
  click and no warning. At 0.2 s nothing was lost.
- **Should Redo show the piece that it changes?** Type a tempo in one piece, and turn to another.
  Undo turns to the first, but Redo turns back to the second, so its change is out of sight.
- **Should a nested repeat from the top get a warning?** With four bars, of which 2 and 3 repeat and
  4 has a closing sign, it plays 1 2 3 2 3 4 4. It warns only if bar 1 has an opening sign.
- **Is a Coda II needed?** Take a segno on bar 1, To Codas on 2 and 3, a D.S. al Coda on 4 and on 6,
  and coda signs on 5 and 7. It's refused as endless, and the message doesn't say that codas can't
  be numbered.
