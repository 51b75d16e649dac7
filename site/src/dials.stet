// The three wave dials. Each has a ring for its phase, and buttons for its frequency.
import ./waves { Axis, Frequency, Wave, highest_frequency, lowest_frequency, phase_of }
import ./workshop

const ring_radius = 50.0

// The wave's graph fills this much of the dial's face, to each side of the middle.
const graph_reach = 32.0

pub view Dials() {
  <div class="dials" id="dials">
    for axis in Axis.all { <Dial axis={axis}/> }
  </div>
  <p class="hint">
    "Drag a ring to shift its wave's phase. At each mark, the string passes through itself. "
    "The buttons set how often the wave swings."
  </p>
}

view Dial(axis: Axis) {
  live wave = workshop.setting.wave(axis)

  <div class="dial {axis.name}">
    <h2>{axis.label} <span>"{@wave.phase}°"</span></h2>
    <PhaseRing axis={axis}/>
    <div class="frequencies" role="group" aria-label="{axis.label} frequency">
      for frequency in lowest_frequency..=highest_frequency {
        <FrequencyButton axis={axis} frequency={frequency}/>
      }
    </div>
  </div>
}

view FrequencyButton(axis: Axis, frequency: Frequency) {
  live wave = workshop.setting.wave(axis)
  live clashes = workshop.setting.clashes(axis, frequency)

  <button
    class="plain"
    class.clash={@clashes}
    aria-label="{axis.label} frequency {frequency}"
    aria-description={if @clashes { "Shares a factor with another frequency" } else { none }}
    aria-pressed={@wave.frequency == frequency}
    on.click={workshop.set_wave(axis, Wave { ..@wave, frequency })}
  >
    "{frequency}"
  </button>
}

view PhaseRing(axis: Axis) {
  live wave = workshop.setting.wave(axis)

  // The pointer that's holding the ring.
  var holder: Int? = none

  fn turn_to(degrees: Int, is_same_gesture: Bool) {
    workshop.set_wave(
      axis,
      Wave { ..@wave, phase: phase_of(degrees) },
      is_same_gesture: is_same_gesture,
    )
  }

  fn grab(event: PointerEvent) {
    if event.button != 0 { return }
    @holder = event.id

    // A press in the middle turns nothing, but it still begins a gesture.
    turn_to(bearing(event) else @wave.phase, false)
  }

  fn follow(event: PointerEvent) {
    if @holder == event.id and bearing(event) is some(degrees) { turn_to(degrees, true) }
  }

  fn let_go(event: PointerEvent) {
    if @holder == event.id { @holder = none }
  }

  fn press_key(event: KeyEvent) {
    if event.alt or event.ctrl or event.meta { return }
    degrees = phase_after_key(event.key, @wave.phase) else return
    event.prevent_default()
    turn_to(degrees, event.repeat)
  }

  <svg
    id="phase-{axis.name}"
    viewBox="-62 -62 124 124"
    role="slider"
    tabindex="0"
    aria-label="{axis.label} phase"
    aria-valuemin="0"
    aria-valuemax="359"
    aria-valuenow={@wave.phase}
    aria-valuetext="{@wave.phase} degrees"
    on.pointerdown={grab(event)}
    on.pointermove={follow(event)}
    on.pointerup={let_go(event)}
    on.pointercancel={let_go(event)}
    on.keydown={press_key(event)}
  >
    <circle class="ring" r={ring_radius}/>
    for i, degrees in workshop.setting.passing_phases(axis) key i {
      <line
        class="mark"
        y1={-ring_radius - 5.0}
        y2={-ring_radius + 5.0}
        transform="rotate({degrees})"
      />
    }
    <polyline class="graph" points={graph(@wave)}/>
    <circle class="knob" cy={-ring_radius} r="7.5" transform="rotate({@wave.phase})"/>
  </svg>
}

// The pointer's direction from the dial's middle, in degrees clockwise from the top. Near the
// middle it has none to speak of.
fn bearing(event: PointerEvent) -> Int? {
  (right, up) = (event.x - event.width / 2.0, event.height / 2.0 - event.y)
  if right.hypot(up) < event.width / 8.0 { return none }
  right.atan2(up).to_degrees().round().to_int()
}

fn phase_after_key(key: Str, phase: Int) -> Int? {
  match key {
    "ArrowRight" | "ArrowUp" => phase + 1
    "ArrowLeft" | "ArrowDown" => phase - 1
    "PageUp" => phase + 15
    "PageDown" => phase - 15
    "Home" => 0
    "End" => 359
    else => none
  }
}

// One lap of the wave, as the points of a line.
fn graph(wave: Wave) -> Text {
  steps = 144
  List
    .filled_by(steps + 1, step => {
      laps = F64(step) / F64(steps)
      "{(graph_reach * (2.0 * laps - 1.0)).to_fixed(1)},{(-14.0 * wave.at(laps)).to_fixed(1)}"
    })
    .join(" ")
}
