# Practice Loop Click Track

A click track editor that unfolds a score's repeats, endings and jumps, so that any passage can be
looped with the right count-in and a rising tempo. It runs in the browser with no server, and keeps
your pieces there. It's written in Stet, whose pages are experimental, and it has only been tried
in Chromium.

    stet run --watch    # serves it at http://127.0.0.1:8080
    stet test
    stet prove
    stet release        # writes the site to site/dist

## Using it

- **Write.** Click a bar under *As written*, and give it a mark, a meter (3/4, 6/8, 2+2+3/8), a
  tempo, a rit. or accel., repeat signs, endings or a jump. *As played* shows the order that results,
  with a color for each pass.
- **Loop.** Drag across either track, or press a mark, and then Play or Space. The loop climbs from
  its start speed to its goal, a step on each lap. Pause keeps the speed that was reached. The
  arrows beside the beat make it fill the window.
- **Take it away.** *Chart* prints the time of every rehearsal mark. *Pieces* saves a piece as a
  file, or its click as audio.

## How the signs are read

The brief leaves these open, so they're this page's decisions.

- A plain jump is taken once. One that's *al Fine* or *al Coda* is taken every time it's reached, so
  it repeats forever if nothing on its way leads out.
- Such a piece is refused: it can't be played, charted or recorded, and the jump and the bars that
  it circles are shown in red. The edit itself is kept, so that signs can be written in any order.
- After a jump, repeats are left out and the last ending is taken, unless the jump says otherwise.
- Repeats don't nest. One with no opening sign goes back to the end of the last, or to the top.
- A bar's pass is how many times it has been played, except that an ending keeps up with the bars
  that lead into it. So a second ending is first played on pass 2.
- A bar has the meter and tempo that are written at or before it, however it's reached.
- Editing a bar pauses the click. A loop is dropped if the edit changes the order of playing.
- A piece has at most 500 written bars and 2,000 played ones, and audio at most 20 minutes.

## The rules that it keeps

These are **proved** of the code in site/src/rules, for every piece and every call that returns.

- **Each played bar is one written bar on one numbered pass,** and no two have the same bar and
  pass. Together they're the whole route through the signs, in order (performance.stet).
- **A count-in uses the meter and tempo of the place where the loop begins,** at that lap's speed.
  It has whole bars, and the loop follows it with no gap and no bar skipped (conductor.stet).
- **A piece that would go on forever is refused,** and one that's called endless really is
  (unfold.stet). If it passes 2,000 bars before it comes round, it's refused as too long.
- With a step above 0, each lap is faster than the last until the goal. It never slows down, rises
  by more than a step, or passes the goal (ramp.stet).
- The list that the chart is drawn from has every playing of every mark, once and in order, with
  the time at which its bar starts (cues.stet).

These are **only tested**.

- That the route reads the signs as a musician would. The proofs take route.stet as its definition.
- Which jump is blamed for an endless piece, and the warnings about signs that do nothing.
- How a meter divides into beats, how long a bar lasts, and the tempos within a rit. or accel.
- Editing, undo, saving, files and the audio file.
- All that the page draws, which bars a drag picks, and which clicks are handed to the speaker.

No test hears the speaker itself, checks that the screen stays on, or splits a printout into sheets.

## The code

site/src/rules has plain functions and their claims, site/src/state has the vars and the sound, and
site/src/views has the markup. Each file's tests and styles are beside it.

The page uses Stet's look, data table, undo, dialogs, menus, toasts, tooltips, shortcuts, icons and
file button. It leaves out extra/zoomable and extra/sortable, because a drag on either track has to
make a loop. It leaves out the range slider, because its steps are even and the played bars aren't,
and extra/panes, because the panels stack into one scrolling page on a phone.
