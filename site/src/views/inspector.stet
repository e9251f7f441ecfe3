// The panel for the selected bars.
import icons { Icon }
import ../rules/names { span_title }
import ../rules/performance { Performance }
import ../rules/score { Bar, Span }
import ../state/library
import ../state/player
import ../state/practice
import ../state/selection
import ./bar_buttons { BarButtons }
import ./bar_number_field { BarNumberField }
import ./glide_field { GlideField }
import ./keys { BarsPanel }
import ./length_fields { FermataField, ShortField }
import ./mark_field { MarkField }
import ./notation { pass_color }
import ./pulse_fields { MeterField, TempoField }
import ./sign_fields { EndingField, JumpField, RepeatField, SignsField }

pub view Inspector(bars: [Bar], span: Span) {
  <BarsPanel class="panel inspector" aria-labelledby="inspector-title">
    <header>
      <h2 id="inspector-title">{span_title(bars, span)}</h2>
      <BarButtons/>
    </header>
    // With the key, another bar gets fields of its own, which start at the panel's top. Otherwise
    // an entry that hadn't been saved would stay in its field, and go on the wrong bar.
    <div id="fields" class="fields" data-starts-afresh="" key={span.first}>
      <BarNumberField bars={bars} at={span.first}/>
      <div class="pair">
        <MarkField bars={bars} at={span.first}/>
        <MeterField bars={bars} at={span.first}/>
      </div>
      <TempoField bars={bars} at={span.first}/>
      <GlideField bars={bars} span={span}/>
      <ShortField bars={bars} at={span.first}/>
      <FermataField bars={bars} at={span.first}/>
      <RepeatField bars={bars} span={span}/>
      <EndingField bars={bars} span={span}/>
      <SignsField bars={bars} span={span}/>
      <JumpField bars={bars} at={span.last}/>
      if library.performance is some(performance) {
        <Visits performance={performance} span={span}/>
      }
    </div>
  </BarsPanel>
}

// A row of the panel.
pub view Field(name: Str, children: view()) {
  <div class="field" role="group" aria-label="{name} controls">
    <span>{name}</span>
    <div>children()</div>
  </div>
}

view Visits(performance: Performance, span: Span) {
  <Field name="Loop">
    visits = performance.visits_to(span)
    if visits.is_empty() { <small>"This is never played."</small> }
    for visit in visits key performance.played[visit.first].title() {
      first = performance.played[visit.first]
      is_looped = practice.passage == visit
      <button
        class="visit"
        data-pass={pass_color(first.pass)}
        aria-pressed={is_looped}
        on.click={if is_looped { player.clear_loop() } else { player.loop_over(visit) }}
      >
        <Icon name={icons.repeat}/>
        "Pass {first.pass}"
        if first.written != span.first { " from {first.name.text()}" }
      </button>
    }
  </Field>
}
