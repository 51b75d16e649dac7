// The state of the dials.
import ./clearance
import ./crossings
import ./knot { Knot }
import ./places { Place }
import ./sides { Side, seen_from }
import ./watch { Watch }
import ./waves { Axis, Setting, Wave }

const first_setting = Setting {
  width: Wave { frequency: 3, phase: 0 },
  height: Wave { frequency: 4, phase: 30 },
  depth: Wave { frequency: 7, phase: 75 },
}

pub var watch = Watch(knot.tie(first_setting) else panic("the first setting touches itself"))

// The side from which the knot is shown as a flat diagram, or none for the lights.
pub var side: Side? = none

// The place whose hint is being followed.
pub var hinted: Place? = none

pub live setting = @watch.setting
pub live current = @watch.knot()
pub live facing = seen_from(@setting, @side else :front)
pub live crossing_list = crossings.find(@facing)
pub live pass = @current?.pass else clearance.closest_pass(@setting)
pub live is_too_close = @current?.nearly_touches() else true

pub fn read_from(chosen: Side?) { @side = chosen }

pub fn set(chosen: Setting, is_same_gesture: Bool = false) {
  @watch.move_to(chosen, is_same_gesture: is_same_gesture)
  if @hinted is some(place) and not place.hint_reaches(chosen) { @hinted = none }
}

// For the lists of knots, which are further down the page.
pub fn put_on_dials(chosen: Knot) {
  set(chosen.setting)
  Window.scroll_to("top")
}

pub fn follow_hint(place: Place) {
  set(place.hint)
  @hinted = place
}

pub fn set_wave(axis: Axis, wave: Wave, is_same_gesture: Bool = false) {
  set(@setting.with_wave(axis, wave), is_same_gesture: is_same_gesture)
}
