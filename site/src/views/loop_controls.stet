// Says what's looped, and sets how it speeds up and is counted in.
import icons { Icon }
import ../rules/conductor { CountIn }
import ../rules/performance { Performance }
import ../rules/ramp { Ramp, max_step }
import ../rules/score { Span }
import ../rules/tempo { max_speed, min_speed }
import ../state/player
import ../state/practice { Settings }
import ./number_field { NumberField }

const most_labeled_rungs = 12

pub view LoopControls(performance: Performance) {
  <div class="loop-controls">
    if practice.passage is some(span) {
      <div class="summary">
        <p><b>"Loop "</b>{describe(performance, span)}</p>
        <span class="speed">"at {player.speed}%"</span>
        <button class="icon ghost small" aria-label="Clear the loop" on.click={player.clear_loop()}>
          <Icon name={icons.x}/>
        </button>
      </div>
      <div class="ramp">
        <RampFields ramp={practice.settings.ramp}/>
        <Ladder ramp={practice.settings.ramp}/>
      </div>
    } else {
      <p class="invitation">
        <Icon name={icons.repeat}/>
        <span>"Drag across some bars to loop them, a little faster each time."</span>
      </p>
    }
  </div>
}

fn describe(performance: Performance, span: Span) -> Text {
  (first, last) = (performance.played[span.first], performance.played[span.last])
  from = "{first.name.text()} (pass {first.pass})"
  if span.count() == 1 { from } else { "{from} to {last.name.text()} (pass {last.pass})" }
}

view RampFields(ramp: Ramp) {
  <Percent name="Start %" number={ramp.start} on.enter={player.set_ramp(ramp.starting_at(value))}/>
  <Percent
    name="Step %"
    number={ramp.step}
    least={0}
    most={max_step}
    on.enter={player.set_ramp(Ramp { ..ramp, step: value })}
  />
  <Percent name="Goal %" number={ramp.goal} on.enter={player.set_ramp(ramp.rising_to(value))}/>
}

view Percent(name: Str, number: Int, least: Int = min_speed, most: Int = max_speed, on.enter: Int) {
  <label>
    {name}
    <NumberField
      name={name}
      number={number}
      least={least}
      most={most}
      on.enter={if value is some(percent) { on.enter(percent) }}
      type="number"
    />
  </label>
}

// There's a rung for each speed, and pressing one goes to that speed.
view Ladder(ramp: Ramp) {
  <div class="ladder" role="group" aria-label="Speeds">
    top = ramp.top_lap()
    for lap in 0..=top key ramp.speed(lap) {
      speed = ramp.speed(lap)
      <button
        class="plain"
        aria-label="{speed}% speed"
        aria-pressed={speed == player.speed}
        style.height="{100 - 55 * (top - lap) / max(top, 1)}%"
        on.click={player.go_to_lap(lap)}
      >
        if top < most_labeled_rungs { "{speed}" }
      </button>
    }
  </div>
}

pub view CountInControls(settings: Settings) {
  <div class="count-in">
    <select
      aria-label="Count-in"
      value={settings.count_in}
      on.change={player.adjust(Settings { ..settings, count_in: value })}
    >
      <option value="0">"No count-in"</option>
      <option value="1">"Count in 1 bar"</option>
      <option value="2">"Count in 2 bars"</option>
    </select>
    <label>
      <input
        type="checkbox"
        checked={settings.counts_every_lap}
        disabled={settings.count_in == 0}
        on.change={player.adjust(Settings { ..settings, counts_every_lap: checked })}
      />
      "Before every lap"
    </label>
    <div class="volume">
      <Icon name={if settings.volume == 0 { icons.volume_x } else { icons.volume_2 }}/>
      <input
        type="range"
        aria-label="Volume"
        min="0"
        max="100"
        value={settings.volume}
        on.input={practice.save(Settings { ..settings, volume: value })}
      />
    </div>
  </div>
}
