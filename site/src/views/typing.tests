import test_tabs { BrowserTab, css, wait }
import ../rules/score { Score }
import ../rules/shorthand { plain_bars, score_of }
import ../state/listener { FakeSpeaker, heard }
import ../state/speaker { Speaker }
import ./gestures { enter, looped, looper, open_piece, open_pieces, pick, played, select }
import ./hands { Hand, middle_of }

with test_tabs

// `saved` is how the entry looks in the browser's storage.
table Entry | field: Str            | typed: Str | saved: Str {
  title     | "Title"               | "Blues"    | `"title":"Blues"`
  number    | "Bar number"          | "57"       | `"number":57`
  mark      | "Rehearsal mark"      | "Verse"    | `"mark":"Verse"`
  meter     | "Meter"               | "3/16"     | `"note":16`
  tempo     | "Tempo"               | "77"       | `"bpm":77`
  glide     | "Rit. or accel. goal" | "66"       | `"starts":66`
  pickup    | "Pickup length"       | "3/8"      | `"pickup":6`
  cut       | "Cut length"          | "3/4"      | `"cut":12`
  fermata   | "Fermata's beat"      | "2"        | `"beat":1`
  times     | "Times played"        | "5"        | `"closes_repeat":5`
  speed     | "Start %"             | "44"       | `"start":44`
}

type Exit = click_a_bar | tap_a_bar | tap_a_played_bar | reload

test "whatever is typed is kept, however the field is left" {
  set_time_limit(180s)
  entry = Entry.all[each(0..Entry.all.size)]
  tab = open_piece("[A] :|, -")
  tab.click("Loop A, pass 1")
  tab.type(entry.field, entry.typed)
  match Exit.all[each(0..Exit.all.size)] {
    :click_a_bar => select(tab, 2)
    :tap_a_bar => tab.tap(css("#bar-2"))
    :tap_a_played_bar => tab.tap(played(2, 1))
    :reload => tab.reload()
  }

  expect entry.is_saved(tab)
}

fn Entry.is_saved(self, tab: BrowserTab) -> Bool {
  ["pieces", "practice"].any(key => (tab.stored(:local, key) else "").contains(@saved))
}

test "Pause saves what was being typed, and stops the click" with Speaker = FakeSpeaker {} {
  set_time_limit(120s)
  entry = each(Entry.mark, Entry.tempo, Entry.number)
  tab = open_piece(plain_bars(16))
  tab.set_frame_rate(2)
  tab.click("Play")
  wait(1s)
  tab.type(entry.field, entry.typed)
  clicks = Speaker.click.calls.size
  each(Hand.mouse, Hand.finger).press(tab, "Pause")
  expect entry.is_saved(tab) and tab.name_of(css(".play")) == "Play"
  wait(2s)
  expect Speaker.click.calls.size == clicks
}

test "Play saves a tempo that was being typed, and counts in at it" with Speaker = FakeSpeaker {} {
  set_time_limit(120s)
  tab = open_piece(plain_bars(16))
  tab.set_frame_rate(2)
  tab.type("Tempo", "90")
  each(Hand.mouse, Hand.finger).press(tab, "Play")
  wait(3s)
  expect heard(5) == "| (666) (666) (666) (666) | 666" and tab.is_visible("Pause")
}

// Saving an entry may move the control that's pressed, or change what it's for. The press should
// leave the page showing `outcome`.
table Press  | field: Str            | typed: Str | control: Str                         | outcome: Str {
  pause      | "Start %"             | "50"       | "Pause"                              | "Bar 1, pass 1"
  rung       | "Start %"             | "50"       | "80% speed"                          | "at 80%"
  moved_mark | "Tempo"               | "20"       | "Loop B, pass 1"                     | "Loop bar 2 (pass 1) to bar 3 (pass 1)"
  later_mark | "Times played"        | "4"        | "Loop B, pass 1"                     | "Loop bar 2 (pass 1) to bar 3 (pass 1)"
  moved_bar  | "Tempo"               | "40"       | "#lane [aria-label='Bar 4, pass 1']" | "Bar 4, pass 1"
  later_bar  | "Times played"        | "4"        | "#lane [aria-label='Bar 3, pass 1']" | "Bar 3, pass 1"
  sign       | "Rit. or accel. goal" | "66"       | "Fine"                               | "Fine, D.C."
  box        | "Rit. or accel. goal" | "66"       | "Take the repeats again"             | "D.C., with repeats"
}

const busy_piece = "[A] :| DC, [B] quarter=120, -, [C], -"

test "whatever is being typed, a press saves it and then does what its control showed"
    with Speaker = FakeSpeaker {} {
  set_time_limit(180s)
  step = Press.all[each(0..Press.all.size)]
  hand = each(Hand.mouse, Hand.finger)
  tab = open_piece(busy_piece)
  tab.set_frame_rate(2)
  tab.click("Loop A, pass 1")
  tab.click("Play")
  tab.type(step.field, step.typed)
  hand.press(tab, if step.control.starts_with("#") { css(step.control) } else { step.control })
  wait(1s)
  expect tab.texts(css(".summary > *, .readout b, .below i")).has(step.outcome)
  tab.reload()
  tab.click("Loop A, pass 1")
  expect tab.value(step.field) == step.typed
}

test "a drag straight after typing loops the bars that were under it" {
  set_time_limit(120s)
  (field, typed, expected) = each(
    ("Tempo", "40", "Loop bar 2 (pass 1) to bar 4 (pass 1)"),
    ("Times played", "4", "Loop bar 2 (pass 1) to bar 4 (pass 1)"),
    ("Bar number", "201", "Loop bar 202 (pass 1) to bar 204 (pass 1)"),
  )
  tab = open_piece(busy_piece)
  tab.type(field, typed)
  each(Hand.mouse, Hand.finger).drag(tab, looper, played(2, 1), played(4, 1)).lift()
  expect looped(tab) == expected and not tab.is_focused(field) and tab.value(field) == typed
}

test "a click on a written bar selects just that one, though the entry pushes it down the page" {
  tab = open_piece(plain_bars(16))
  tab.type("Rit. or accel. goal", "66")
  hold = Hand.mouse.hold(tab, css("#bar-10"), (40.0, 4.0))
  wait(200ms)
  hold.lift()
  expect tab.texts(css("#inspector-title")) == ["Bar 10"] and looped(tab) == ""
}

test "a press on Undo while it's disabled saves the entry, and doesn't undo it" {
  tab = open_piece(plain_bars(2))
  tab.type("Rehearsal mark", "Verse")
  toolbar = css(".toolbar")
  each(Hand.mouse, Hand.finger).hold(tab, toolbar, middle_of(tab, "Undo", toolbar)).lift()
  expect Entry.mark.is_saved(tab)
}

test "Pause doesn't start the click again if the piece ends while it's held down"
    with Speaker = FakeSpeaker {} {
  tab = open_piece("-")
  tab.click("Play")
  tab.hover("Pause")
  tab.pointer_down()
  wait(5s)
  expect tab.is_visible("Play")
  tab.pointer_up()
  expect tab.is_visible("Play")
  tab.press("enter")
  expect tab.is_visible("Pause")
}

test "Add bars saves a mark on the bar that it was typed for, and on no new one" {
  set_time_limit(120s)
  tab = open_piece(plain_bars(4))
  hand = each(Hand.mouse, Hand.finger)
  tab.type("Rehearsal mark", "A")
  hand.press(tab, "Add bars")
  hand.press(tab, "4 bars after")
  expect tab.count(css(".bar")) == 8 and tab.count(css(".bar .mark")) == 1
  expect tab.texts(css("#bar-1 .mark")) == ["A"]
}

test "turning to another piece saves a mark in the piece that it was typed for" {
  set_time_limit(120s)
  tab = open_pieces([Score { ..score_of(plain_bars(6)), title: "Other" }, score_of(plain_bars(4))])
  hand = each(Hand.mouse, Hand.finger)
  tab.type("Rehearsal mark", "A")
  hand.press(tab, "Pieces")
  hand.press(tab, "Other")
  expect tab.count(css(".bar")) == 6 and tab.count(css(".bar .mark")) == 0
  expect tab.value("Rehearsal mark") == ""
  pick(tab, "Test piece")
  expect tab.texts(css("#bar-1 .mark")) == ["A"]
}

test "Chart saves a mark, and then lists it" {
  set_time_limit(120s)
  tab = open_piece(plain_bars(4))
  tab.type("Rehearsal mark", "A")
  each(Hand.mouse, Hand.finger).press(tab, "Chart")
  expect tab.texts(css("dialog tbody tr", showing: ":")) == ["A 0:00.0 1 1 4/4 = 120 4 bars"]
}

test "Undo takes back the entry that it saves, and not the edit before it" {
  set_time_limit(120s)
  tab = open_piece(plain_bars(4))
  enter(tab, "Tempo", "90")
  tab.type("Rehearsal mark", "A")
  each(Hand.mouse, Hand.finger).press(tab, "Undo")
  expect tab.count(css(".bar .mark")) == 0 and tab.value("Rehearsal mark") == ""
  expect tab.value("Tempo") == "90"
}

test "Play plays though the entry is refused" with Speaker = FakeSpeaker {} {
  set_time_limit(120s)
  tab = open_piece(plain_bars(4))
  tab.set_frame_rate(2)
  tab.type("Tempo", "900")
  each(Hand.mouse, Hand.finger).press(tab, "Play")
  expect tab.has_text(css(".toast"), "Tempo takes a whole number from 20 to 400.")
  wait(3s)
  expect heard(5) == "| (500) (500) (500) (500) | 500" and tab.is_visible("Pause")
}

test "the big beat counts in at a tempo that was being typed" with Speaker = FakeSpeaker {} {
  set_time_limit(120s)
  tab = open_piece(plain_bars(4))
  tab.set_frame_rate(2)
  hand = each(Hand.mouse, Hand.finger)
  tab.type("Tempo", "90")
  hand.press(tab, "Show a big beat")
  hand.press(tab, css(".stage .play"))
  wait(3s)
  expect heard(5) == "| (666) (666) (666) (666) | 666"
}

table Limit | field: Str            | least: Int | most: Int {
  number    | "Bar number"          | 1          | 999
  tempo     | "Tempo"               | 20         | 400
  glide     | "Rit. or accel. goal" | 20         | 400
  reach     | "Through bar"         | 1          | 2
  fermata   | "Fermata's beat"      | 1          | 4
  added     | "Beats added"         | 1          | 8
  times     | "Times played"        | 2          | 16
  start     | "Start %"             | 25         | 200
  step      | "Step %"              | 0          | 50
  goal      | "Goal %"              | 25         | 200
}

test "every field for a number takes just its own, and says which when it refuses one" {
  set_time_limit(180s)
  limit = Limit.all[each(0..Limit.all.size)]
  tab = open_piece("[A] quarter=90 to=60 hold:2+2 :|x3, -")
  tab.click("Loop A, pass 1")
  expect tab.count(css("input[type=number], input[inputmode]")) == Limit.all.size
  shown = tab.value(limit.field)
  saved = ["pieces", "practice"].map(key => tab.stored(:local, key))
  for typed in ["{limit.least - 1}", "{limit.most + 1}", "{limit.least}.5", "9".repeat(20)] {
    enter(tab, limit.field, typed)
    expect tab.texts(css("[role=alert], .toast")).size == 1
    expect tab.has_text(css("body"), "a whole number from {limit.least} to {limit.most}.")
    expect tab.value(limit.field) == shown
    expect ["pieces", "practice"].map(key => tab.stored(:local, key)) == saved
    tab.click("Dismiss")
  }

  for number in [limit.least, limit.most] {
    enter(tab, limit.field, "{number}")
    expect tab.value(limit.field) == "{number}" and not tab.has_text(css("body"), "a whole number")
  }
}

test "a meter that's refused is told which numbers it may have" {
  tab = open_piece("-")
  enter(tab, "Meter", each("0/4", "33/4", "16+17/8", "3/5", "3/32"))
  expect tab.has_text(css(".toast"), "1 to 32 notes in all, over 2, 4, 8 or 16")
  expect tab.is_disabled("Undo")
}
