// Musical signs. They're drawn, since few devices have a font for them.
import ../rules/meter { Meter }
import ../rules/tempo { Unit }

const pass_colors = 5

// The style sheet has a color for each value of `data-pass`.
pub fn pass_color(pass: Int) -> Int { (pass - 1) % pass_colors + 1 }

pub view Segno() {
  <svg class="sign" viewBox="0 0 20 20" role="img" aria-label="Segno">
    <path d="M9 5.5C11 2 5 0.5 5 4.5C5 9 15 11 15 15.5C15 19.5 9 18 11 14.5" stroke-width="2"/>
    <path d="M16 2L4 18"/>
    <circle cx="3.5" cy="11.5" r="1.5"/>
    <circle cx="16.5" cy="8.5" r="1.5"/>
  </svg>
}

pub view Coda() {
  <svg class="sign" viewBox="0 0 20 20" role="img" aria-label="Coda">
    <path d="M10 4a4.5 6 0 0 0 0 12a4.5 6 0 0 0 0-12" stroke-width="2"/>
    <path d="M10 1V19M2 10H18"/>
  </svg>
}

pub view FermataSign(beat: Int) {
  <svg class="sign" viewBox="0 0 20 20" role="img" aria-label="Fermata on beat {beat}">
    <path d="M1.5 17a8.5 10 0 0 1 17 0" stroke-width="2"/>
    <circle cx="10" cy="15.5" r="2"/>
  </svg>
}

pub view Marking(unit: Unit, bpm: Int) {
  <span class="marking">
    <svg class="note" viewBox="0 0 14 20" role="img" aria-label="{unit.label} note">
      <ellipse
        cx="4.5"
        cy="16"
        rx="3.6"
        ry="2.5"
        transform="rotate(-20 4.5 16)"
        class.hollow={unit == :half}
      />
      <path d="M8 15.5V1"/>
      if unit == :eighth { <path d="M8 1C8 6 14 6 12 12"/> }
      if unit == :dotted_quarter { <circle cx="12" cy="16" r="1.5"/> }
    </svg>
    "= {bpm}"
  </span>
}

pub view TimeSignature(meter: Meter) {
  <span class="signature">
    <span class.sum={meter.top().has('+')}>{meter.top()}</span><span>"{meter.note}"</span>
  </span>
}
