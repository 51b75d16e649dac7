import test_tabs { BrowserTab, css }
import ./design { Design }
import ./link { Sent }
import ./samples { near_miss, rarest, setting_of, square_knot, starting_65, stevedore, three_twist }
import ./tabs {
  card_picture, open_still, open_with, open_with_album, progress, save_album_elsewhere,
  thumbnail_shows,
}
import ./waves { Setting }

with test_tabs

fn knot_25() -> Setting { setting_of((3, 4, 7), (0, 30, 110)) }
fn knot_1849() -> Setting { setting_of((5, 7, 9), (10, 30, 0)) }

fn five_knots() -> List<Setting> {
  [starting_65(), stevedore(), knot_1849(), three_twist(), knot_25()]
}

fn link_to(settings: List<Setting>) -> Text {
  "/?card={link.write(Sent { settings, design: Design {} })}"
}

fn entries(tab: BrowserTab) -> List<Text> {
  tab.texts(css(".entry .number, .entry .mark")).chunks(2).map(it => it.join(": "))
}

fn tally(tab: BrowserTab) -> Text { tab.texts(css(".tally")).join("") }

// Every key in the browser's storage, with its text.
fn all_saved(tab: BrowserTab) -> List<(Text, Text?)> {
  tab.stored_keys(:local).sorted().map(name => (name, tab.stored(:local, name)))
}

test "a card's knots are listed in its order and marked, and opening it saves nothing" {
  tab = open_with_album([three_twist()], [three_twist(), stevedore()])
  before = all_saved(tab)
  tab.visit(link_to(five_knots()))
  expect entries(tab) == [
    "65: New to you",
    "9: You have this knot",
    "1,849: New to you",
    "7: You have this knot",
    "25: New to you",
  ]
  expect tally(tab) == "You already have 2 of these 5 knots."
  expect tab.count(css(".checklist .hint")) == 0

  tab.click("Make your own")
  expect progress(tab) == "2 of 43" and all_saved(tab) == before
}

test "the knots of a card that's older than the album count, without a save" {
  tab = open_with([three_twist(), stevedore()])
  before = all_saved(tab)
  tab.visit(link_to([stevedore(), three_twist()]))
  expect tally(tab) == "You already have 2 of these 2 knots." and all_saved(tab) == before
}

test "a knot that only shares a determinant with the album's is called neither mine nor new" {
  tab = open_with_album([], [stevedore(), three_twist()])
  tab.visit(link_to([square_knot(), three_twist(), knot_25()]))
  expect entries(tab) == ["9: Same number as yours", "7: You have this knot", "25: New to you"]
  expect tally(tab) == "You already have 1 of these 3 knots."
  expect tab.has_text(css(".checklist .hint"), "may or may not be your knot")
}

test "a card of one knot is counted in the singular" {
  tab = open_still(link_to([setting_of((5, 7, 9), (0, 5, 138))]))
  expect entries(tab) == ["14,641: New to you"] and tally(tab) == "You already have 0 of 1 knot."
}

test "a string that was left off the card is left out" {
  tab = open_still(link_to([three_twist(), near_miss(), knot_25()]))
  expect tab.has_text(css(".alert"), "1 string was left off")
  expect entries(tab) == ["7: New to you", "25: New to you"]
  expect tally(tab) == "You already have 0 of these 2 knots."
}

test "a link with no knots to show has no checklist" {
  whole = link_to([three_twist()])
  tab = open_still(whole)
  expect tab.count(css(".checklist")) == 1
  for address in [link_to([near_miss()]), link_to([]), "{whole.first_bytes(40)}"] {
    tab.visit(address)
    expect tab.is_visible("Make your own") and tab.count(css(".checklist, .tally, .entry")) == 0
  }
}

test "the marks follow another tab's save" {
  tab = open_still(link_to([three_twist(), stevedore()]))
  save_album_elsewhere(tab, [stevedore()])
  expect entries(tab) == ["7: New to you", "9: You have this knot"]
}

test "each picture is of the sender's setting, and not the album's" {
  set_time_limit(120s)
  tab = open_with_album([], [square_knot()])
  tab.visit(link_to([stevedore(), three_twist()]))
  (first, last) = (css(".entry:first-child canvas"), css(".entry:last-child canvas"))
  expect thumbnail_shows(tab, first, stevedore()) and not thumbnail_shows(tab, first, square_knot())
  expect thumbnail_shows(tab, last, three_twist()) and not thumbnail_shows(tab, last, stevedore())
}

test "on a phone a full card comes first, then the count, and then a list that fits" {
  set_time_limit(120s)
  tab = open_with_album([], rarest()[..3] + [stevedore()])
  tab.visit(link_to(rarest()[..14] + [square_knot()]))
  for width in [320, 390] {
    tab.resize(width, 700)
    (picture, count) = (tab.bounding_box(card_picture), tab.bounding_box(css(".tally")))
    expect picture.y + picture.height < count.y < tab.bounding_box(css(".checklist ol")).y
    expect not tab.overflows_horizontally(css("html"))
    for n in 1..=15 {
      expect not tab.overflows_horizontally(css(".entry:nth-child({n})"))
    }
  }
}
