# Practice Loop Click Track

A click track editor that unfolds a score's repeats, endings and jumps, so that any passage can be
looped with the right count-in and a rising tempo. It runs in the browser with no server, and keeps
your pieces there. It's written in Stet, whose pages are experimental, and it has only been tried
in Chromium.

    stet run --watch    # serves it at http://127.0.0.1:8080
    stet test           # with --scripts, also prints and listens in Chromium (test/)
    stet prove
    stet release        # writes the site to site/dist

## Using it

- **Write.** Click a bar under *As written*, and give it a mark, a meter (3/4, 6/8, 2+2+3/8), a
  tempo, repeat signs, endings or a jump. *As played* shows the order that results, with a color for
  each pass. For a rit. or accel., select its bars and type its goal. From any of those bars, you
  can then change its goal or its last bar, or remove it. Type a length beside *Short bar* for a
  pickup or a cut bar, and a beat beside *Fermata*. *Minuet and Trio* has all three. To match
  the band's parts, type a bar's *Number*. A typed one is on a solid badge, which the playhead never
  covers. The Delete and D keys change bars only while you're in *As written* or the selected bars'
  panel.
- **Press** anything while you're typing, by mouse or finger. That saves the entry, and then does
  what the control showed, so Pause always stops the click. If the entry takes away the bar, pass or
  speed that was pressed, it's only saved.
- **Loop.** Drag across either track, or press a mark, and then Play or Space. Shift and the arrow
  keys make a loop in *As played*, and a finger drags only there. The loop climbs from its start
  speed to its goal, a step on each lap. Pause keeps the speed that was reached. The arrows beside
  the beat make it fill the window. Neither track follows the playhead while you hold a drag, and
  Escape cancels one in *As played*.
- **Take it away.** *Chart* prints the time of every rehearsal mark. *Pieces* saves a piece as a
  file, or its click as audio.
- **Read.** Whatever you open starts at its top, in a window of any size, and so does each part of a
  piece that you turn to. In *Help*, the keys scroll and Tab goes to Close. The big beat's lamps
  shrink if its words need the room.

## How the signs are read

The brief leaves these open, so they're this page's decisions.

- A plain jump is taken once. One that's *al Fine* or *al Coda* is taken every time it's reached, so
  it repeats forever if nothing on its way leads out.
- Such a piece is refused: it can't be played, charted or recorded, and the jump and the bars that
  it circles are shown in red. The edit itself is kept, so that signs can be written in any order.
- A jump waits for the last time that a repeat plays its bar. A Fine, a To Coda or a repeat sign
  that's due in the same bar comes first, and the page warns of a jump that's never taken.
- After a jump, repeats are left out and the last ending is taken, unless the jump says otherwise.
  That's the highest ending that leads on, meeting no closing sign, so of "1. 3." and "2." it's the
  second. Its round is the repeat's last for a jump, a Fine or a To Coda too. If every ending closes
  the repeat, none is played.
- A jump decides about repeats only up to its own bar. Past there, an earlier jump's choice holds
  again. Music that's new after a jump, being written after every jump that's been taken, still
  takes its repeats. A repeat with a jump inside it goes by the choice for the bar where it's joined.
- A bar that's leapt to is always played. If it's in an early ending of a repeat that's left out, the
  closing sign sends the band back just once, for the last round.
- Repeats don't nest. One with no opening sign goes back to the end of the last, or to the top.
  A leap to a coda within a repeat keeps its count.
- A repeat may open on any bar of a last ending. That bracket belongs to the repeat before it, so the
  new one is played in full on every round, and may have endings of its own. A last ending has no
  1, follows a closing sign or another ending, and has no higher ending straight after it. Any other
  bracket over an opening sign is the new repeat's.
- A bar's pass is how many times it has been played, except that an ending keeps up with the bar
  that's played just before it. So a second ending that follows a repeated bar starts on pass 2.
- A bar has the meter and tempo that are written at or before it, however it's reached.
- A rit. or accel. covers its own bars, on every pass. It runs evenly from their marking to its goal,
  which is counted in that marking's note, and the next bar is *a tempo*. The goal keeps its number
  if the marking is changed, so the word may change. The page warns of one that changes no beat.
- Bars that are added between two of its bars join it, and deleting some shortens it. An edit is
  refused if it would overlap two, put a tempo within one after its first bar, or copy part of one.
- In a piece that was saved before they had goals, each runs up to the next written tempo, and is
  dropped if there's none. If that tempo counts another note, the goal may be from 5 to 1,600.
- A jump to a mark goes to the nearest one of that name, and follows it when it's renamed. A new name
  is refused if it would send a jump to another bar.
- Editing a bar pauses the click. A loop is dropped if the edit changes the order of playing,
  and comes back if that's undone.

## Pickups, cut bars and fermatas

- A pickup holds only the end of its meter, and a cut bar only the start. Its length is whole
  sixteenths, and less than its meter. Beats keep their places. Part of a beat takes its share of
  the time, and clicks only if the beat starts in it. Times run from the first note.
- A pickup has no number, and is named for the bar written after it, as in "pickup to 9". One that's
  last, or is followed by another pickup, is numbered like any bar. Totals leave out the unnumbered.
- A count-in has whole, steady bars. Before a pickup, it then counts that bar's missing start.
- A later lap with no count-in still has that start counted, at its own speed, unless the loop ends
  on a cut bar of just that length.
- A bar may have one fermata, on a beat that starts in it. After that beat it adds 1 to 8 more, each
  as long as that beat is when whole, on every pass and at the loop's speed. Its lamp stays lit.
  They're silent, except that the last has a count-in click if anything follows.
- A rit. or accel. is spread over the notes that its bars really hold. A fermata takes no share.
- An edit is refused if it would leave a short bar no shorter than its meter, or a fermata without
  its beat, and a file like that doesn't open. Added bars are whole and have no fermata. A copy has
  its original's length and fermata.
- None of these signs changes the order of playing.

These are this page's own decisions about them.

- Play, a resume and a new speed all start afresh. So with no count-in, they start on the pickup
  itself, whichever lap has been reached.
- In a loop, something always follows a fermata, even if it's a count-in. At the end of an audio
  file nothing does, so there its last beat is silent.
- A pickup that starts partway through a beat lights that beat's lamp, without a flash.
- A length is shown in its meter's notes where it can be, so 1/4 in 6/8 reads 2/8. A length or a
  fermata goes on the first bar that's selected, and a new fermata adds one beat.
- A rit. or accel. can end on a pickup, whose name is typed in place of a bar's number.
- *As played* is to scale in time, except that a short bar is widened if it would be hard to read or
  press. A pickup is also widened to make room for its mark.
- Where a pickup has no count, in the chart's *Length* and in the big beat, it reads "pickup".

## Bar numbers

- A bar may be given a whole number from 1 to 999. The bars written after it count on from there, up
  to the next typed number, and may pass 999. Until the first, they count from 1.
- A pickup is named for the bar written after it, and one that's unnumbered has no number to set.
- A typed number stays with its bar, and goes if that bar is deleted.
- Every label and message uses these numbers, but totals and the chart's lengths count bars.
- Numbering changes no click, time or loop, and nothing in the order of playing.

These are this page's own decisions about them.

- **No two bars may share a number,** so that a bar that's called is never in doubt. An edit that
  would give two the same one is refused, and a file like that doesn't open. That goes for typing or
  clearing a number, for adding, copying or deleting bars, and for making or unmaking a pickup. So
  parts that use a number twice, as when a trio starts again from 1, need two pieces.
- Numbers may go down as well as up, as in 101 to 104 and then 57 to 60.
- A list of unplayed bars, or of an endless jump's, is split wherever the numbers don't count on. A
  selection, a loop or a rit. is one stretch, and is named by its two ends.
- A number goes on the first bar that's selected. Added bars and copies have no typed number.
- If a bar becomes an unnumbered pickup, its typed number is set aside. That counts for nothing
  until the bar is numbered again, and can be removed meanwhile.
- Typing a number is an edit like any other, so it pauses the click.
- Once a number is typed, *As played* stretches until its numbers fit, and stays to scale. A whole
  bar that's under half the average length may still be too narrow for its own.

## Limits

- A piece has at most 500 written bars and 2,000 played ones, counting every pickup. Audio lasts at
  most 20 minutes.
- A tempo or a goal is typed from 20 to 400. A field that refuses a number says which it takes.
- Codas aren't numbered. An al Coda takes the first To Coda that it meets, so a second one that's
  meant to pass that sign, on its way to a Coda II, is refused as endless.
- Deleting a bar takes its repeat sign without a word, and a new mark of the same name can take a
  jump.
- A closing sign after a finished repeat goes back only to that repeat's end, with no warning.
- Tabs share the open piece, and Redo may change a piece that's out of sight.
- A speaker that lags 0.4 s loses the first click, and one that lags 2 s loses them all.
- While the click plays, a track that you've scrolled away returns to the playhead at the next
  barline.
- Very wide marks on neighboring bars overlap in *As written*.
- A browser that's killed may lose its last minute of edits.
- A build from before a rit. had a goal can't read the pieces or files that this one saves. A later
  one from before pickups reads them without their short bars and fermatas, and drops those if it
  saves. One from before typed numbers does the same with those.

## The rules that it keeps

These are **proved** of the code in site/src/rules, for every piece and every call that returns.
The proofs cover the order, names, times and beats that the page works out. That it then draws and
sounds them is only tested.

- **Each played bar is one written bar on one numbered pass,** and no two have the same bar and
  pass. Passes are numbered as described above, under an ending too. The played bars are the whole
  route through the signs, in order (performance.stet).
- **The route keeps these rules** (route.stet, unfold.stet).
  - It starts at the top, and skips bars only for an ending, a To Coda or a Fine.
  - It goes back only at a repeat sign or a jump. A jump lands on its nearest target.
  - It takes a jump that's due, but no plain jump twice.
  - A Fine or a To Coda counts only after a jump that names it, and is then obeyed when it's due.
  - No ending is played on the wrong round, or time through its repeat. Where a new repeat opens
    under a last ending, the bars from there on count as plain bars.
  - Within a repeat, only the closing sign, a jump or a leap into an ending changes the round.
  - A jump decides about the repeats up to its own bar, and no further. One that it leaves out stays
    left out until a later jump asks for it.
  - Unless it's entered at an ending, a repeat is joined on its last round if it's left out, and
    otherwise on its first.
  - A piece with no al Fine or al Coda ends.

  **That doesn't prove that the order is the one that a band would play.** It's only tested which
  bars a repeat covers, how many rounds it has, which round and ending are its last, that the band
  isn't sent back on that round, and that an ending is played when it's due.
- **A piece that would go on forever is refused and pointed out.** The bars that are named do go
  round forever, in that order, and the blamed bar has an al Fine or al Coda that's taken each time
  round. It's refused for another reason instead if a sign has nowhere to go, or if the search gives
  up after 16,000 bars. A piece whose signs all lead somewhere, and which ends after 1 to 2,000
  bars, is never refused (unfold.stet, problems.stet). Whether a piece ends is judged by the page's
  own route, so a wrong order can also make a sound piece seem endless.
- **A count-in uses the meter and tempo of the place where the loop begins,** at that lap's speed.
  Within a rit. or accel., it holds the tempo that has been reached there. It has whole, steady
  bars, and then a pickup's missing start, and brings the band in with no gap. With *Before every
  lap*, later laps have all of it. Otherwise they have just the missing start, unless the loop ends
  on a cut bar of that length (conductor.stet).
- **Each lap is a step faster than the last,** until the one that reaches the goal. It never slows
  down, rises by more than a step, or passes the goal (ramp.stet).
- **A short bar plays just its own part of its meter,** and part of a beat clicks only if the beat
  starts in it. A fermata adds all of its beats, each as long as the held beat is when whole. Only
  the last of them clicks, and only if anything follows (score.stet, conductor.stet). Which sound a
  click has is only tested.
- **A bar has the number that's typed on it,** or else counts on from the bar before. Only the
  pickups that are described above have no number. With none typed, the numbers run from 1 without a
  gap. Each played bar has its written bar's name (names.stet, performance.stet). That totals count
  bars is only tested.
- **No two written bars share a name.** That's checked on every edit, and as a piece is read. It's
  proved that the check misses no shared number and raises no false alarm, and that a piece with no
  typed number always passes it (names.stet).
- **Numbering changes no beat's length** (proofs/edits.stet). That it leaves the order of playing,
  the clicks and the loop alone is only tested.
- **A rit. or accel. changes no beat outside its own bars.** Within them, the tempo moves evenly from
  the marking to the goal, to within one beat a minute. It never moves away from the goal, or passes
  it (pulse.stet). A new one covers just the bars that are asked for, and is refused exactly when
  another one or a tempo is in the way (edits.stet).
- **The chart's times are the times of the clicks.** A bar lasts as long as its beats and its
  fermata do, each rounded down to a microsecond. Through a lap at full speed, the clicks never
  drift from those times (performance.stet, conductor.stet). The chart's list has every playing of
  every mark, once and in order, with the time at which its bar starts (cues.stet). Rounding that to
  a tenth of a second, and the *Length* column, are only tested.
- **Adding, deleting or duplicating bars leaves the other bars' timing and typed numbers alone**
  (edits.stet).
  - Each keeps its meter, tempo marking, length, fermata and typed number. Its beats keep their
    lengths too, except within a rit. or accel. that gained or lost bars.
  - Added bars are whole, and have no fermata or typed number.
  - A copy has its original's beats and no typed number. Copying part of a rit. or accel. is refused.
  - With no typed number, nothing else is refused while the piece keeps 1 to 500 bars. A refusal
    changes nothing.

  It's only tested that bars keep their marks, repeats and jumps, that a rit. or accel. that gains
  or loses bars keeps its goal, and that typed numbers cause a refusal only if one would be shared.
- **A new meter, length, fermata or number is refused** when some bar then wouldn't fit its meter, or
  two would share a number, and at no other time. The piece is left as it was, and the right bar or
  number is blamed (edits.stet). Whether a length or a fermata fits its meter is only tested.
- **Renaming a mark never moves where a jump lands.** That's checked on every call, and it's proved
  that a name no other bar has is never refused (edits.stet). Adding or removing a mark can move one.

These are **only tested**.

- That the route reads the signs as a musician would. That's tried on odd cases by hand, and on every
  mix of seven kinds of strain with each form of D.C. and D.S. Drawn forms with several jumps are
  compared with a plain model, and a jump is tried over every numbering of up to three endings
  from 1 to 4.
- That a piece with just one jump comes round within those 16,000 bars, if it's endless.
- How a meter divides into beats, the words of a refusal, and the warnings about idle signs and
  unplayed bars.
- That pickups, cut bars and fermatas leave the order of playing alone. That's tried on drawn
  pieces, whose clicks are also compared with a plain model that goes a sixteenth at a time.
- That an old piece keeps the length of every beat. A model of the old rule checks that.
- The other edits, undo, saving, files and the audio file.
- All that the page draws, which bars a drag or the keys pick, when a loop is dropped, and how the
  settings become a plan to play. So too that the tracks hold still during a drag, that a press
  after typing does what it showed, and where Delete and D work.
- That each dialog and menu opens at its top, by mouse, finger and keys, in five sizes of window,
  and that each part of a piece does.
- That the playhead crosses the whole staff, and keeps clear of its marks and typed numbers.
- The sound. test/sound.mjs has Web Audio render into a buffer, on a clock that it moves by hand. It
  checks the clicks' times, pitches and volume, with Pause, a slow speaker and a frozen page.
- The printout. test/printout.mjs prints 200 rows to a PDF, and reads each back from the sheets.
- Keeping the screen on. test/screen.mjs watches Chromium's wake lock as the page is hidden and shown.

These are **checked as it runs**: the limits on a piece and on the settings, that every length and
fermata fits and that no number is shared, as they're typed or read from a file or from storage, and
any index or sum that the compiler couldn't prove safe.

No test hears a real speaker, runs on a real phone, or sees how the ink lies on a sheet.

## The code

site/src/rules has plain functions and their claims, site/src/state has the vars and the sound, and
site/src/views has the markup. Each file's tests and styles are beside it, and the longer lemmas are
in site/src/rules/proofs.

The page uses Stet's look, data table, undo, dialogs, menus, toasts, tooltips, shortcuts, icons and
file button. It leaves out extra/zoomable and extra/sortable, because a drag on either track has to
make a loop. It leaves out the range slider, because its steps are even and the played bars aren't,
and extra/panes, because the panels stack into one scrolling page on a phone.
