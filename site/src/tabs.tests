// Steps that the page's tests share.
import json
import test_tabs { BrowserTab, TestColor, css, open_blank_tab, wait }
import ./design { Design }
import ./link { Sent }
import ./samples { setting_of, tied }
import ./strand
import ./waves { Axis, Frequency, Phase, Setting, Wave }

// With reduced motion the stage is painted only when it changes, which keeps the tests quick.
pub fn open_still(address: Str = "/", browser: Str = "tab") -> BrowserTab {
  tab = open_blank_tab(browser: browser)
  tab.set_reduced_motion(true)
  tab.visit(address)
  tab
}

pub fn link_to(settings: List<Setting>, design: Design = Design {}) -> Text {
  "/?card={link.write(Sent { settings, design })}"
}

// Moves the pointer to a dial's ring, at this many degrees clockwise from the top.
pub fn point_on_ring(tab: BrowserTab, dial: Str, degrees: F64) {
  tab.point_at(dial, 50.0 * degrees.to_radians().sin(), -50.0 * degrees.to_radians().cos())
}

pub fn click_on_ring(tab: BrowserTab, dial: Str, degrees: F64) {
  point_on_ring(tab, dial, degrees)
  tab.pointer_down()
  tab.pointer_up()
}

// The determinant, the number of crossings and the closest gap.
pub fn figures(tab: BrowserTab) -> List<Text> { tab.texts(css(".readout dd")) }

pub fn headline(tab: BrowserTab) -> Text { tab.texts(css("#verdict strong")).join("") }

// The determinants in the collection, in order.
pub fn collected(tab: BrowserTab) -> List<Text> { tab.texts(css(".tile .open span")) }

// The two lists of knots that the browser has, each under its own key.
pub table KnotList | storage_key: Str {
  card             | "knots"
  album            | "album"
}

pub fn as_saved(settings: [Setting]) -> Text {
  "\{\"settings\":{json.encode<List<Setting>>(settings)}}"
}

// Saves these settings as another tab would. A tab that's frozen meanwhile doesn't hear of it.
pub fn save_elsewhere(tab: BrowserTab, list: KnotList, settings: [Setting], is_heard: Bool = true) {
  tab.store(:local, list.storage_key, as_saved(settings), is_heard: is_heard)
}

// The settings that are saved. The card's are in its own order, and the album's in their places'.
pub fn saved_in(tab: BrowserTab, list: KnotList) -> List<Setting> {
  text = tab.stored(:local, list.storage_key) else ""
  settings = json.parse(text).at("settings").decode<List<Setting>>()
  if list == :album { in_order(settings) } else { settings }
}

// Opens the page in a browser that has this text saved, and nothing under a key that's left out.
pub fn open_with_text(card: Text? = none, album: Text? = none, design: Text? = none) -> BrowserTab {
  tab = open_still()
  for (name, text) in [("knots", card), ("album", album), ("design", design)] {
    tab.store(:local, name, text)
  }

  tab.reload()
  tab
}

// With no album, the card is one that was saved before the page had an album.
pub fn open_with(card: [Setting], album: List<Setting>? = none) -> BrowserTab {
  open_with_text(card: as_saved(card), album: album.map(it => as_saved(it)))
}

// The arrangement, the paper and the bulbs that are chosen.
pub fn style(tab: BrowserTab) -> List<Text> { tab.texts(css(".choices [aria-pressed=true]")) }

pub fn messages(tab: BrowserTab) -> List<Text> { tab.texts(css(".toasts")).filter(it => it != "") }

pub fn notices(tab: BrowserTab) -> List<Text> { tab.texts(css(".alert")) }

pub fn numbers(settings: [Setting]) -> List<Text> {
  settings.map(it => "{tied(it).determinant.with_commas()}")
}

// Whether the page shows these knots, and has saved these very settings for them.
pub fn has_card(tab: BrowserTab, settings: [Setting]) -> Bool {
  collected(tab) == numbers(settings) and saved_in(tab, :card) == settings
}

// The album's count, which its heading and the link to it have to agree on.
pub fn progress(tab: BrowserTab) -> Text {
  count = tab.texts(css("#album h2 span")).join("")
  expect tab.texts(css("a[href='#album']")) == ["Your album: {count}"]
  count
}

// All that a place says.
pub fn place_text(tab: BrowserTab, determinant: Int) -> Text {
  tab.texts(css("#place-{determinant} > :not(.picture)")).join(" ")
}

pub fn in_order(settings: [Setting]) -> List<Setting> {
  settings.sorted_by(it => tied(it).determinant)
}

// Whether the album shows just these knots, and has saved these very settings for them.
pub fn has_album(tab: BrowserTab, settings: [Setting]) -> Bool {
  tab.texts(css(".filled .number")) == numbers(in_order(settings))
    and progress(tab) == "{settings.size} of 43"
    and saved_in(tab, :album) == in_order(settings)
}

// The frequencies and phases on the dials.
pub fn on_dials(tab: BrowserTab) -> Setting {
  shown = tab.texts(css(".dial [aria-pressed=true], .dial h2 span"))
  [p, a, q, b, r, c] = shown.filter_map(it => it.replace("°", "").to_int()) else panic("no dials")
  setting_of((Frequency(a), Frequency(b), Frequency(c)), (Phase(p), Phase(q), Phase(r)))
}

// Works the dials as a person would, from whatever they show.
pub fn dial(tab: BrowserTab, setting: Setting) {
  shown = on_dials(tab)
  for axis in Axis.all {
    Wave { frequency, phase } = setting.wave(axis)
    if shown.wave(axis).frequency != frequency { tab.click("{axis.label} frequency {frequency}") }
    if shown.wave(axis).phase != phase { click_on_ring(tab, "{axis.label} phase", F64(phase)) }
  }

  expect on_dials(tab) == setting
}

pub fn brightest(color: TestColor) -> Int { max(color.r, max(color.g, color.b)) }

// Whether the picture is lit wherever this string crosses the ball's middle lines.
pub fn thumbnail_shows(
  tab: BrowserTab,
  picture: Str,
  setting: Setting,
  brightness: fn(TestColor) -> Int = brightest,
) -> Bool {
  size = tab.bounding_box(picture).width
  strand.path(setting).filter(it => it.x.abs() < 0.01 or it.y.abs() < 0.01).all(it => {
    color = tab.color_at(picture, size * (0.5 + 0.376 * it.x), size * (0.5 - 0.376 * it.y))
    brightness(color) > 90
  })
}

pub const card_picture = css("#card-picture")

// The card's color at a place that's given in its own pixels.
pub fn color_on_card(tab: BrowserTab, x: F64, y: F64) -> TestColor {
  scale = tab.bounding_box(card_picture).width / 1500.0
  tab.color_at(card_picture, x * scale, y * scale)
}

// The browser encodes the picture in real time, while a wait on a still page takes none. So this
// polls, within the test's time limit.
pub fn saved_picture(tab: BrowserTab) -> List<u8> {
  earlier = tab.downloads().size
  tab.click("Save as a picture")
  while tab.downloads().size == earlier { wait(10ms) }
  expect tab.downloads().size == earlier + 1
  tab.downloads()[earlier].body
}
