# Practice Loop Click Track

This page is a click track for a band leader. You lay out a piece as bars, with its meters, tempos,
repeats, endings and jumps, and the page unfolds them into the order that's played. You can then
loop any passage with the right count-in, a little faster each time, and print a chart with the time
of every rehearsal mark. It runs in the browser with no server, and keeps your pieces there.

## Try it

Run this in the project's folder, and open http://127.0.0.1:8080.

    stet run --watch

1. **Look at the piece.** A fresh browser opens an example, *Night Ferry*. *As written* has its 24
   bars. *As played* has the order that results, with a color for each pass, and reads "42 bars,
   1:22.8".
2. **Loop a passage.** In *As played*, drag from bar 15 to bar 18. Those bars get a frame, and the
   foot of the page reads "Loop bar 15 (pass 1) to bar 18 (pass 1) at 70%".
3. **Hear the count-in.** Press Play, the round button. The words under the two lamps read
   "Count-in", and you hear two high clicks. They make one bar of the passage's own meter, 6/8, at
   42 beats a minute, which is 70% of its written 60. Then the words read "Bar 15, pass 1", and the
   playhead moves along both tracks.
4. **Hear it speed up.** After about 14 seconds, the loop is counted in again "at 75%", which is 45
   beats a minute. Each time through is a *lap*. The seventh lap reaches 100%, and the speed stays
   there until you press Pause.
5. **Find a mark's time.** Press *Chart*. The row for C shows that the passage starts at 0:41.5, in
   bar 15 on pass 1, and lasts 4 bars. *Print* puts the chart on paper.

To write your own, choose *New piece* under *Pieces*. Click a bar in *As written*, and fill in its
panel. *Help* lists the keys.

## What's proved, in brief

The page is written in Stet, whose compiler proves claims about the code. These are proved for every
piece:

- Each played bar is one written bar on one numbered pass.
- A piece that would go on forever is refused.
- A count-in has the meter and tempo of the place where the loop begins.
- A loop's speed rises by its step, and never passes its goal.
- The chart's times are the times of the clicks at full speed.

It's only tested that the order is the one that a band would play, and that the page draws, sounds,
prints and saves what it has worked out. Stet's pages are experimental, and this one has only been
tried in Chromium. [The detail](#whats-proved-in-detail) comes after the rules and the limits.

## The rules

SPEC.md is a short brief, so many of these are the page's own decisions.

### Repeats and endings

- The band starts at the top. It goes back only at a repeat sign or a jump, and skips bars only for
  an ending, a To Coda or a Fine.
- Each time through a repeat is a *round*, and an ending is played only on its own rounds.
- Repeats don't nest. One with no opening sign goes back to the end of the last, or to the top.
- A repeat may open on any bar of a last ending. That bracket belongs to the repeat before it, so
  the new one is played in full on every round, and may have endings of its own. A last ending has
  no 1, follows a closing sign or another ending, and has no higher ending straight after it. Any
  other bracket over an opening sign is the new repeat's.
- A bar's *pass* is how many times it has been played, except that an ending keeps up with the bar
  that's played just before it. So a second ending that follows a repeated bar starts on pass 2.

### Jumps, Fine and coda

- A jump goes back to the top, or to the nearest segno or mark of its name. It follows its mark when
  that's renamed, and a new name is refused if it would send a jump to another bar.
- A plain jump is taken once. One that's *al Fine* or *al Coda* is taken every time it's reached. A
  Fine or a To Coda counts only after a jump that names it.
- A jump, a Fine or a To Coda waits for the last time that a repeat plays its bar. A Fine, a To Coda
  or a repeat sign that's due in a jump's own bar comes first.
- After a jump, repeats are left out and the last ending is taken, unless the jump has *Take the
  repeats again*. That ending is the highest that leads on, meeting no closing sign, so of "1. 3."
  and "2." it's the second. Its round is also the last that a jump, a Fine or a To Coda waits for.
  If every ending closes the repeat, none is played.
- A jump decides about repeats only up to its own bar. Past there, an earlier jump's choice holds
  again. Music that's written after every jump that's been taken still takes its repeats. A repeat
  with a jump inside it goes by the choice for the bar where it's joined.
- A bar that's leapt to is always played. If it's in an early ending of a repeat that's left out,
  the closing sign sends the band back just once, for the last round. A leap to a coda within a
  repeat keeps its count.
- A piece is refused if a sign has nowhere to go, or if a jump would repeat forever. It then can't
  be played, charted or recorded, and an endless jump and the bars that it circles are shown in red.
  The edit itself is kept, so that signs can be written in any order.
- The page warns of bars that are never played, and of idle signs such as a jump that's never taken.

### Meter and tempo

- A bar has the meter and tempo that are written at or before it, however it's reached. A meter is
  typed as 3/4, 6/8 or 2+2+3/8.
- For a rit. or an accel., select its bars and type its goal. From any of those bars, you can then
  change its goal or its last bar, or remove it. To end it on a pickup, type the pickup's name.
- It covers its own bars, on every pass, and the next bar is *a tempo*. It runs evenly from their
  marking to its goal, over the notes that they really hold. A fermata takes no share. The page
  warns of one that changes no beat.
- Its goal is counted in the marking's note. The goal keeps its number if the marking is changed, so
  a rit. may become an accel.
- An edit is refused if it would overlap two of them, or put a tempo within one after its first bar.

### Pickups, cut bars and fermatas

*Minuet and Trio*, under *Pieces*, has all three. None of them changes the order of playing.

- A pickup holds only the end of its meter, and a cut bar only the start. Type its length beside
  *Short bar*, in whole sixteenths. It's shown in its meter's notes where it can be, so 1/4 in 6/8
  reads 2/8.
- Beats keep their places. Part of a beat takes its share of the time, and clicks only if the beat
  starts in it. Otherwise it lights that beat's lamp without a flash.
- A bar may have one fermata, whose beat is typed beside *Fermata*. After that beat it adds 1 to 8
  more, and a new one adds 1. Each is as long as that beat is when whole, on every pass and at the
  loop's speed. Its lamp stays lit.
- The added beats are silent, except that the last has a count-in click if anything follows. In a
  loop something always does, even if it's a count-in, but at the end of an audio file nothing does.
- A short bar has to be shorter than its meter, and a fermata's beat has to start in its bar. An
  edit that would break that is refused, and a file like that doesn't open.

### Bar numbers

- To match the band's parts, type a bar's *Number*, from 1 to 999. The bars written after it count
  on from there, up to the next typed number, and may pass 999. Until the first, they count from 1.
  Numbers may go down as well as up, as in 101 to 104 and then 57 to 60.
- A pickup has no number, and is named for the bar written after it, as in "pickup to 9". One that's
  last, or is followed by another pickup, is numbered like any bar.
- If a bar becomes an unnumbered pickup, its typed number is set aside. That counts for nothing
  until the bar is numbered again, and can be removed meanwhile, though no new one can be typed.
- No two bars may share a number, so that a bar that's called is never in doubt. Any edit that would
  give two the same one is refused, whether it types or clears a number, adds, copies or deletes
  bars, or makes or unmakes a pickup. A file like that doesn't open.
- Every label and message uses these numbers. A list of unplayed bars, or of an endless jump's, is
  split wherever they don't count on. A selection, a loop or a rit. is named by its two ends.
- Totals and the chart's lengths count bars, and leave out unnumbered pickups. Where that leaves no
  count, in the chart's *Length* and in the big beat, it reads "pickup".
- Numbering changes no click, time or loop, and nothing in the order of playing.

### Editing

- A number, a length or a fermata goes on the first bar that's selected.
- Adding, deleting or duplicating bars leaves the other bars' signs alone, and their timing too
  outside a rit. or accel. A typed number stays with its bar, and goes if that bar is deleted.
- Added bars are whole, and have no fermata or typed number. A copy has its original's beats, length
  and fermata, but no typed number.
- Bars that are added between two bars of a rit. or accel. join it, and deleting some shortens it.
  Copying only part of one is refused.
- A refused edit changes nothing. A field that refuses a number says which it takes.
- Any edit to a bar pauses the click, even typing its number. A loop is dropped if the edit changes
  the order of playing, and comes back if that's undone.
- If you press anything while you're typing, by mouse or finger, the page saves the entry and then
  does what the control showed. So Pause always stops the click. If the entry takes away the bar,
  pass or speed that was pressed, it's only saved.
- The Delete and D keys change bars only while you're in *As written* or the selected bars' panel.

### Loops and count-ins

- To make a loop, drag across either track or press a mark. Shift and the arrow keys make one in *As
  played*. A finger drags only there, and Escape cancels a drag there. Play or Space starts the
  click.
- A loop climbs from its start speed to its goal, a step on each lap. Pause keeps the speed that was
  reached.
- A count-in has whole, steady bars, in the meter and tempo of the place where the loop begins, at
  that lap's speed. Within a rit. or accel., it holds the tempo that has been reached there. Before
  a pickup, it then counts that bar's missing start.
- With *Before every lap*, later laps have the whole count-in. A later lap with none still has a
  pickup's missing start counted, at its own speed, unless the loop ends on a cut bar of just that
  length.
- Play, a resume and a new speed all start afresh. So with no count-in, they start on the pickup
  itself, whichever lap has been reached.

### What the page shows

- *As played* is to scale in time, except that a short bar is widened if it would be hard to read or
  press, and a pickup to make room for its mark. Once a number is typed, the track stretches until
  its numbers fit, and stays to scale.
- A typed number is on a solid badge. The playhead crosses the whole staff, and keeps clear of those
  badges and of the marks.
- Neither track follows the playhead while you hold a drag.
- The arrows beside the beat make it fill the window. Its lamps shrink if its words need the room.
- Whatever you open starts at its top, in a window of any size, and so does each part of a piece
  that you turn to. In *Help*, the keys scroll and Tab goes to Close.

### The chart and files

- *Chart* lists every playing of every rehearsal mark, with its time from the first note.
- *Pieces* saves a piece as a file, or its click as audio.
- In a piece that was saved before a rit. or accel. had a goal, each runs up to the next written
  tempo, and is dropped if there's none. If that tempo counts another note, the goal may be from 5
  to 1,600.

## Limits

- A piece has at most 500 written bars and 2,000 played ones, counting every pickup. Audio lasts at
  most 20 minutes. A tempo or a goal is typed from 20 to 400.
- Codas aren't numbered. An al Coda takes the first To Coda that it meets, so a second one that's
  meant to pass that sign, on its way to a Coda II, is refused as endless.
- Parts that use a bar number twice, as when a trio starts again from 1, need two pieces.
- Deleting a bar takes its repeat sign without a word, and a new mark of the same name can take a
  jump. Removing a mark can move one too.
- A closing sign after a finished repeat goes back only to that repeat's end, with no warning.
- Tabs share the open piece, and Redo may change a piece that's out of sight.
- A speaker that lags 0.4 s loses the first click, and one that lags 2 s loses them all.
- While the click plays, a track that you've scrolled away returns to the playhead at the next
  barline.
- Very wide marks on neighboring bars overlap in *As written*. In *As played*, a whole bar that's
  under half the average length may be too narrow for its number.
- A browser that's killed may lose its last minute of edits.
- A build from before a rit. had a goal can't read the pieces or files that this one saves. A later
  one from before pickups reads them without their short bars and fermatas, and drops those if it
  saves. One from before typed numbers does the same with those.

## What's proved, in detail

The proofs are of the code in site/src/rules, for every piece and every call that returns. They
cover the order, names, times and beats that the page works out.

**Passes.** It's proved that the played bars are the whole route through the signs, in order, and
that each has the pass that the rules give it. No two have the same bar and pass (performance.stet).

**The route.** These are proved (route.stet, route_rules.stet, unfold.stet):

- The band starts at the top, and goes back or skips bars only at a sign that allows it.
- Unless it's entered at an ending, a repeat is joined on its first round, or on its last if it's
  left out. Within it, only the closing sign, a jump or a leap into an ending changes the round.
- No ending is played on the wrong round. Where a new repeat opens under a last ending, the bars
  from there on count as plain bars.
- A jump, a Fine or a To Coda is obeyed when it's due, and a jump lands on its target. No plain jump
  is taken twice, and no Fine or To Coda counts until it's named.
- A jump's choice about repeats reaches just as far as the rules say, and holds until a later jump
  changes it.
- A piece with no al Fine or al Coda ends.

That doesn't prove that the order is the one that a band would play. It's only tested which bars a
repeat covers, how many rounds it has, which round and ending are its last, that the band isn't sent
back on that round, and that an ending is played when it's due. The tests try odd cases by hand,
every mix of seven kinds of strain with each form of D.C. and D.S., and a jump over every numbering
of up to three endings from 1 to 4. They compare drawn forms that have several jumps with a plain
model.

**Endless pieces.** It's proved that such a piece is refused. The bars that are named do go round
forever, in that order, and the blamed bar has an al Fine or al Coda that's taken each time round.
It's refused for another reason instead if a sign has nowhere to go, or if the search gives up after
16,000 bars. A piece whose signs all lead somewhere, and which ends after 1 to 2,000 bars, is never
refused (unfold.stet, outcome.stet). It's only tested that a single endless jump is found before the
search gives up. Whether a piece ends is judged by the page's own route, so a wrong order can also
make a sound piece seem endless.

**Meter and tempo.** It's proved that each played bar has its written meter and tempo. A rit. or
accel. keeps to its own bars, is even to within one beat a minute, and never moves away from the
goal or passes it (pulse.stet). A new one covers just the bars that are asked for, and is refused
exactly when another one or a tempo is in the way (edits.stet). How a meter divides into beats is
only tested.

**Short bars and fermatas.** It's proved which beats they have, how long those last and which of
them click (score.stet, conductor.stet). It's only tested which sound a click has, and that these
signs leave the order of playing alone. Those tests use drawn pieces, whose clicks are compared with
a plain model that goes a sixteenth at a time.

**Bar numbers.** It's proved that each written and played bar has the name that the rules give it
(names.stet, performance.stet), and that numbering changes no beat's length (proofs/edits.stet).
That no two share a name is checked on every edit, and as a piece is read. It's proved that the
check misses no shared number and raises no false alarm, and that a piece with no typed number
always passes it. It's only tested that totals count bars, and that numbering leaves the order of
playing, the clicks and the loop alone.

**Loops and count-ins.** It's proved that a count-in, and what's counted between laps, follow the
rules, and bring the band in with no gap (conductor.stet). The speed never falls or passes the goal,
and rises by just a step, or by less as it reaches the goal (ramp.stet). How the settings become a
plan to play is only tested.

**The chart.** It's proved that a bar lasts as long as its beats and its fermata do, each rounded
down to a microsecond, and that through a lap at full speed the clicks never drift from those times
(performance.stet, conductor.stet). The chart's list is whole and in order, and has each playing
once, at the time when its bar starts (cues.stet). Rounding that to a tenth of a second, and the
*Length* column, are only tested.

**Editing.** These are proved (edits.stet):

- When bars are added, deleted or duplicated, the others keep their meters, tempo markings, lengths,
  fermatas and typed numbers. Their beats keep their lengths too, except within a rit. or accel.
  that gained or lost bars. Added bars and copies have the beats and numbers that the rules give
  them.
- With no typed number, those edits are refused just for copying part of a rit. or accel., so long
  as the piece keeps 1 to 500 bars.
- A new meter, length, fermata or number is refused just when some bar then wouldn't fit its meter,
  or two would share a number, and the right bar or number is blamed.
- A name for a mark is never refused if no other bar has it. That renaming moves no jump is checked
  on every call.
- Any of these edits that's refused leaves the piece as it was.

It's only tested that bars keep their marks, repeats and jumps, that a rit. or accel. that gains or
loses bars keeps its goal, and that typed numbers stop bars from being added, deleted or duplicated
only if one would be shared. So is whether a length or a fermata fits its meter, and so are the
other edits and undo.

**The rest is only tested.** That includes all that the page draws and scrolls, what a press, a drag
or a key does, when a loop is dropped, the words of a refusal, the warnings, saving, files and the
audio file.

- Each dialog and menu is opened by mouse, finger and keys, in five sizes of window.
- A model of the old rule for a rit. checks that an old piece keeps the length of every beat.
- test/sound.mjs has Web Audio render into a buffer, on a clock that it moves by hand. It checks the
  clicks' times, pitches and volume, with Pause, a slow speaker and a frozen page.
- test/printout.mjs prints 200 rows to a PDF, and reads each back from the sheets.
- test/screen.mjs checks that the screen is kept on, by watching Chromium's wake lock as the page is
  hidden and shown.

No test hears a real speaker, runs on a real phone, or sees how the ink lies on a sheet.

**Some things are checked as the page runs.** The limits on a piece and on the settings, and that
every length and fermata fits, are checked as they're typed or read from a file or from storage. So
is any index or sum that the compiler couldn't prove safe.

## The code

    stet test       # with --scripts, also prints and listens in Chromium (test/)
    stet prove
    stet release    # writes the site to site/dist

site/src/rules has plain functions and their claims, site/src/state has the vars and the sound, and
site/src/views has the markup. Each file's tests and styles are beside it, and the longer lemmas are
in site/src/rules/proofs.

- Before you add a control, read the top of views/typing.stet, which says how it should treat a
  half-typed entry. The shortcuts are in views/keys.stet.
- An edit that can be refused goes through `try_change` in state/library.stet, and has its words in
  rules/refused_edits.stet.
- Tests write pieces with rules/shorthand.tests, draw them with rules/tangles.tests, and write
  clicks down with rules/transcript.tests. They work the page with views/gestures.tests and
  views/hands.tests. views/tour.tests follows the example at the top of this file.

The page uses Stet's look, data table, undo, dialogs, menus, toasts, tooltips, shortcuts, icons and
file button. It leaves out extra/zoomable and extra/sortable, because a drag on either track has to
make a loop. It leaves out the range slider, because its steps are even and the played bars aren't,
and extra/panes, because the panels stack into one scrolling page on a phone.
