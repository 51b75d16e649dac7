import ./samples { three_twist }
import ./waves { Axis }

type BadFrequency = Int where it < 2 or it > 9
type BadPhase = Int where it < 0 or it > 359

type Entry =
  | good(Setting)
  | bad_frequency(Setting, Axis, BadFrequency)
  | bad_phase(Setting, Axis, BadPhase)
  | bad_wave(Setting, Axis, json.Sample)
  | no_setting(json.Sample)

fn with_text_for(setting: Setting, spoiled: Axis, wave: Str) -> Text {
  members = Axis.all.map(
    axis => "\"{axis.name}\":{if axis == spoiled { wave } else { json.encode(setting.wave(axis)) }}"
  )
  "\{{members.join(",")}}"
}

fn text_of(entry: Entry) -> Text {
  match entry {
    :good(setting) => json.encode(setting)
    :bad_frequency(setting, axis, number) =>
      with_text_for(setting, axis, json.fill(`{"frequency":?,"phase":0}`, number))
    :bad_phase(setting, axis, number) =>
      with_text_for(setting, axis, json.fill(`{"frequency":3,"phase":?}`, number))
    :bad_wave(setting, axis, sample) => with_text_for(setting, axis, sample.tree().json())
    :no_setting(sample) => sample.tree().json()
  }
}

fn list_of(entries: [Text]) -> Text { "\{\"settings\":[{entries.join(",")}]}" }

test "whatever is saved among them, the good settings are read in order, and the rest are counted" (
  entries: List<Entry>,
) {
  settings = entries.filter_map(entry => if entry is :good(setting) { some(setting) } else { none })
  expect read(list_of(entries.map(text_of)))
    == Saved { settings, unreadable: entries.size - settings.size }
}

test "an entry that a JSON reader might choke on is left off alone" {
  odd: Text =
    each("null", "1e999", `"\ud800"`, `{"width":1,"width":2}`, "[".repeat(5000) + "]".repeat(5000))
  expect read(list_of([odd, json.encode(three_twist())]))
    == Saved { settings: [three_twist()], unreadable: 1 }
}

test "text that has no list of settings isn't taken for an empty card" {
  expect read(each("", "null", "[]", "\{}", `{"knots":[]}`, `{"settings":null}`, `{"settings":7}`))
    is none
  whole = list_of([json.encode(three_twist())])
  expect read(whole[..each(0..whole.size)]) is none
}

test "what's saved reads back, with nothing unreadable" (saved: Saved) {
  expect read(json.encode(saved)) == Saved { settings: saved.settings }
}
