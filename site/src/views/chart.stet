// The chart for the music stand, with the time of every rehearsal mark.
import icons { Icon }
import extra/data_table
import widgets/dialog
import ../rules/cues { Cue, cues, passage_from, unplayed_marks }
import ../rules/performance { Performance }
import ../rules/tempo { clock_text }
import ../state/library
import ./notation { Marking }

pub view ChartDialog(performance: Performance, on.close) {
  <dialog.Dialog class="chart-dialog" aria-label="Rehearsal chart" on.close={on.close()}>
    <div class="row buttons">
      <button class="primary" on.click={Window.print()}><Icon name={icons.printer}/>"Print"</button>
      <button on.click={on.close()}>"Close"</button>
    </div>
    <Chart performance={performance}/>
  </dialog.Dialog>
}

// The browser's own Print command gives the chart too.
pub view ChartOnPaper(performance: Performance) {
  var is_printing = false

  task watch_printing {
    loop {
      await Window.wait_for(["beforeprint"])
      @is_printing = true
      await Window.wait_for(["afterprint"])
      @is_printing = false
    }
  }

  if @is_printing {
    <div class="on-paper"><Chart performance={performance}/></div>
  }
}

// The rows stay in the order of playing, so no column sorts.
fn column(field: Str, label: Str) -> data_table.Column {
  data_table.column(field, label, has_data: false)
}

view Chart(performance: Performance) {
  live columns = [
    column("mark", "Mark"),
    column("time", "Time"),
    column("bar", "Bar"),
    column("pass", "Pass"),
    column("meter", "Meter"),
    column("tempo", "Tempo"),
    column("length", "Length"),
    column("way", "Reached by"),
  ]
  live table = data_table.table(cues(performance), cue => "{cue.at}", @columns, is_paged: false)

  <article class="chart">
    <h2>{library.score.shown_title()}</h2>
    <p class="muted">"Times are from the first note, at the written tempo."</p>
    <data_table.Table
      table={@table}
      label="Rehearsal marks"
      cards={false}
      empty="Give a bar a rehearsal mark, and its time will be listed here."
    >
      // The table's own body draws only the rows in view, which leaves a long printout blank.
      view body() {
        for index, row in @table.page key row.id {
          <data_table.TableRow table={@table} index={index} row={row}>
            view cell(cue, field) {
              <Cell performance={performance} cue={cue} field={field}/>
            }
          </data_table.TableRow>
        }
      }
    </data_table.Table>
    <p class="total">
      "Ends at {clock_text(performance.length())}, after {performance.bars_in(performance.whole()).with_noun("bar", "bars")}."
    </p>
    unplayed = unplayed_marks(performance)
    if not unplayed.is_empty() { <p>"Never played: {unplayed.join(", ")}"</p> }
  </article>
}

view Cell(performance: Performance, cue: Cue, field: Str) {
  bar = performance.played[cue.at]
  pulse = bar.pulse

  match field {
    "mark" => <b class="mark">{cue.mark}</b>
    "time" => <b>{clock_text(cue.time)}</b>
    "bar" => <span class="bar-name">{bar.name.label()}</span>
    "pass" => "{cue.pass}"
    "meter" => "{pulse.meter.text()}"
    "tempo" => <Marking unit={pulse.tempo.unit} bpm={pulse.bpm(0)}/>
    "length" => "{length_from(performance, cue.at)}"
    else => "{way_to(performance, cue.at)}"
  }
}

fn length_from(performance: Performance, at: Size) -> Text {
  count = performance.bars_in(passage_from(performance, at))
  if count == 0 { "pickup" } else { count.with_noun("bar", "bars") }
}

fn way_to(performance: Performance, at: Size) -> Text {
  match performance.played[at].arrival {
    :onward => ""
    :repeat => "Repeat"
    :ending => "Ending"
    :coda => "To Coda"
    :jump => performance.bars[performance.played[at - 1].written].jump?.text()
      else panic("that bar jumped")
  }
}
