import test_tabs { css }
import ./gestures { open_piece, played, select }

with test_tabs

// `saved` is how the entry looks in the browser's storage.
table Entry | field: Str       | typed: Str | saved: Str {
  title     | "Title"          | "Blues"    | `"title":"Blues"`
  mark      | "Rehearsal mark" | "Verse"    | `"mark":"Verse"`
  meter     | "Meter"          | "3/16"     | `"note":16`
  tempo     | "Tempo"          | "77"       | `"bpm":77`
  times     | "Times played"   | "5"        | `"closes_repeat":5`
  speed     | "Start %"        | "44"       | `"start":44`
}

type Exit = click_a_bar | tap_a_bar | tap_a_played_bar | reload

test "whatever is typed is kept, however the field is left" {
  set_time_limit(180s)
  entry = Entry.all[each(0..Entry.all.size)]
  tab = open_piece("[A] :|, -")
  tab.click("Loop A, pass 1")
  tab.type(entry.field, entry.typed)
  match Exit.all[each(0..Exit.all.size)] {
    :click_a_bar => select(tab, 2)
    :tap_a_bar => tab.tap(css("#bar-2"))
    :tap_a_played_bar => tab.tap(played(2, 1))
    :reload => tab.reload()
  }

  expect ["pieces", "practice"].any(key => (tab.stored(:local, key) else "").contains(entry.saved))
}
