import random
import test_tabs { BrowserTab, TestColor, wait }
import ./design
import ./labels { hang_it }
import ./lettering { NoInk, Writing, written_after }
import ./paint/pen { Lettering, Spot }
import ./png
import ./samples { knot_1849, near_miss, setting_of, square_knot, stevedore, three_twist }
import ./strand
import ./tabs { card_picture, color_on_card, link_to, open_still, open_with, saved_picture }
import ./waves

with test_tabs

fn is_lit(color: TestColor) -> Bool { color.r + color.g + color.b > 150 }

// Spots on the string of this setting, in the bauble in this circle. They're where it crosses the
// bauble's middle lines, since there it isn't bent.
fn on_string(circle: layout.Circle, setting: waves.Setting) -> List<Spot> {
  points = strand.path(setting).filter(point => point.x.abs() < 0.01 or point.y.abs() < 0.01)
  scale = 0.8 * circle.radius
  points.map(point => Spot { x: circle.x + scale * point.x, y: circle.y - scale * point.y })
}

// Whether the string of this setting runs through the bauble in this circle.
fn shows(tab: BrowserTab, circle: layout.Circle, setting: waves.Setting) -> Bool {
  on_string(circle, setting).all(spot => is_lit(color_on_card(tab, spot.x, spot.y)))
}

test "each bauble shows its own knot, and the card follows the collection" {
  tab = open_with([three_twist(), stevedore()])
  wait(50ms)
  expect tab.name_of(card_picture)
    == "A card of a tree with knots whose determinants are 7, 9. Happy Holidays"
  circles = layout.baubles(:tree, 2)
  expect shows(tab, circles[0], three_twist()) and not shows(tab, circles[0], stevedore())
  expect shows(tab, circles[1], stevedore()) and not shows(tab, circles[1], three_twist())

  tab.click("Take down knot 7")
  wait(50ms)
  expect shows(tab, layout.baubles(:tree, 1)[0], stevedore())
}

test "each tag is as long as its own knot's determinant" {
  tab = open_with([three_twist(), setting_of((7, 8, 9), (10, 25, 0))])
  wait(50ms)
  are_long = layout.baubles(:tree, 2).map(circle => {
    color = color_on_card(tab, circle.x + 82.0, circle.y + circle.radius - 5.0)
    color.r > 230 and color.g > 190
  })

  expect are_long == [false, true]
}

test "a tag's figure is dark against its gold" {
  tab = open_with([three_twist()])
  wait(50ms)
  circle = layout.baubles(:tree, 1)[0]
  across = List.filled_by(
    15,
    i => color_on_card(tab, circle.x - 14.0 + 2.0 * F64(i), circle.y + circle.radius - 5.0),
  )
  expect across.any(color => color.r > 230) and across.any(color => color.r < 120)
}

fn texts(written: [Writing]) -> List<Text> { written.map(it => it.text) }

// Their determinants are 9, 1,849 and 7.
fn three_knots() -> List<waves.Setting> { [stevedore(), knot_1849(), three_twist()] }

test "each tag prints its own knot's determinant, at the foot of its bauble"
    with Lettering = NoInk {} {
  tab = open_with(three_knots())
  for arrangement in [design.Arrangement.wreath, :garland, :tree] {
    written = written_after(() => tab.click(arrangement.label))
    expect texts(written) == [
      "9",
      "1,849",
      "7",
      "Happy Holidays",
      "3 knots, all provably different: no two have the same determinant.",
    ]
    for i, circle in layout.baubles(arrangement, 3) {
      expect written[i].spot.x == circle.x
        and written[i].spot.y.is_near(circle.y + circle.radius, 5.0)
    }
  }
}

test "the footnote counts the knots that are on the card" with Lettering = NoInk {} {
  tab = open_with(three_knots())
  expect texts(written_after(() => tab.click("Take down knot 9"))) == [
    "1,849",
    "7",
    "Happy Holidays",
    "2 knots, all provably different: no two have the same determinant.",
  ]
  expect texts(written_after(() => tab.click("Take down knot 7"))) == [
    "1,849",
    "Happy Holidays",
    "A loop of lights, tied by three waves. Its number is its determinant.",
  ]
  expect texts(written_after(() => tab.click("Take down knot 1,849"))) == ["Happy Holidays"]
}

test "a card from a link prints its words, and only the knots that passed"
    with Lettering = NoInk {} {
  address = link_to(
    [near_miss(), stevedore(), square_knot(), three_twist()],
    design: design.Design { greeting: "Season's Greetings", signature: "From Emmy" },
  )
  tab = open_still()
  expect texts(written_after(() => tab.visit(address))) == [
    "9",
    "7",
    "Season's Greetings",
    "From Emmy",
    "2 knots, all provably different: no two have the same determinant.",
  ]
}

fn pixel_at(spot: Spot) -> (Int, Int) {
  (spot.x.floor().to_int_clamped(), spot.y.floor().to_int_clamped())
}

// The colors of the card on the page, in the middles of these pixels.
fn shown_at(tab: BrowserTab, pixels: [(Int, Int)]) -> List<TestColor> {
  pixels.map(((x, y)) => color_on_card(tab, F64(x) + 0.5, F64(y) + 0.5))
}

test "the saved picture has the paper, the strings and the greeting of the card on the page" {
  set_time_limit(120s)
  settings = [three_twist(), stevedore()]
  tab = open_with(settings)
  tab.click("Berry")
  wait(50ms)

  paper = [(15, 15), (1484, 15), (15, 2084), (1484, 2084)].list()
  circles = layout.baubles(:tree, 2)
  strings = [0, 1].flat_map(i => on_string(circles[i], settings[i])).map(pixel_at)
  greeting = List.filled_by(40, i => (600 + 7 * i, 1850))

  // The page is read first, since saving might spoil its canvas too.
  (on_paper, on_strings, on_greeting) =
    (shown_at(tab, paper), shown_at(tab, strings), shown_at(tab, greeting))
  berry = TestColor { r: 0x45, g: 0x0f, b: 0x22, a: 255 }
  gold = TestColor { r: 0xf3, g: 0xc8, b: 0x77, a: 255 }
  expect on_paper.all(it => it == berry) and on_strings.all(is_lit)
  expect on_greeting.has(gold) and on_greeting.has(berry)

  picture = png.decode(saved_picture(tab))
  expect paper.map(((x, y)) => picture.color_at(x, y)) == on_paper
  expect strings.map(((x, y)) => picture.color_at(x, y)) == on_strings
  expect greeting.map(((x, y)) => picture.color_at(x, y)) == on_greeting
}

// Whether the card is the same, pixel for pixel, as in a tab that has only just opened it.
fn is_as_new(tab: BrowserTab) -> Bool {
  fresh = open_still()
  wait(50ms)
  above_words = List.filled_by(60, i => (450 + 10 * i, 1698))
  is_same = shown_at(tab, above_words) == shown_at(fresh, above_words)
    and saved_picture(tab) == saved_picture(fresh)
  fresh.close()
  is_same
}

const tall_greeting = "GIÁNG SINH ẤM ÁP"

test "a greeting with tall accents leaves no marks" {
  set_time_limit(120s)
  tab = open_with([three_twist()])
  tab.type("Signature", "Ann")
  for greeting in [tall_greeting, "ẨM ÁP Ẵ Ễ", "Hi"] {
    tab.type("Greeting", greeting)
    expect is_as_new(tab)
  }
}

// With no signature the greeting is 40 pixels lower, and well clear of the picture.
test "tall accents are drawn whole, even where they reach the picture" {
  set_time_limit(120s)
  tab = open_with([])
  tab.type("Greeting", tall_greeting)
  lower = png.decode(saved_picture(tab))
  tab.type("Signature", "Ann")
  higher = png.decode(saved_picture(tab))

  var inked = 0
  for y in 1710..1800 {
    for x in 100..1400 {
      if lower.color_at(x, y) != (TestColor { r: 0xf3, g: 0xc8, b: 0x77, a: 255 }) { continue }
      expect higher.color_at(x, y - 40).r > 230
      inked += 1
    }
  }

  expect inked > 100
}

test "after any edits, the card is the same as one that has only just been opened" {
  set_time_limit(120s)
  var rng = random.new(each(0..3))

  // Some of these reach far above or below their line.
  pieces = ["Hi", " ", "Ẫ", "gjy", "🎄", "ปี๊", "A" + "\u{302}".repeat(7), "q" + "\u{32d}".repeat(7)]
  buttons = ["Wreath", "Tree", "Berry", "Pine", "Frost", hang_it, "Take all down"]
  tab = open_with([three_twist()])
  for _ in 0..4 {
    if rng.choice(buttons) is some(button) and tab.is_enabled(button) { tab.click(button) }
    for _ in 0..3 {
      words = List.filled_by(rng.below(4), _ => rng.choice(pieces) else never).join("")
      tab.type(if rng.below(3) == 0 { "Signature" } else { "Greeting" }, words)
    }

    expect is_as_new(tab)
  }
}
