import test_tabs { BrowserTab, css }
import ./labels { keep_it, keep_new }
import ./samples {
  knot_14641, knot_1849, knot_25, near_miss, other_65, rarest, square_knot, starting_65, stevedore,
  three_twist,
}
import ./tabs {
  card_picture, has_album, has_card, link_to, messages, notices, on_dials, open_still, open_with,
  progress, save_elsewhere, saved_picture, thumbnail_shows,
}
import ./waves { Setting }

with test_tabs

fn five_knots() -> List<Setting> {
  [starting_65(), stevedore(), knot_1849(), three_twist(), knot_25()]
}

fn entries(tab: BrowserTab) -> List<Text> {
  tab.texts(css(".entry .number, .entry .mark")).chunks(2).map(it => it.join(": "))
}

fn tally(tab: BrowserTab) -> Text { tab.texts(css(".tally")).join("") }

// Every key in the browser's storage, with its text.
fn all_saved(tab: BrowserTab) -> List<(Text, Text?)> {
  tab.stored_keys(:local).sorted().map(name => (name, tab.stored(:local, name)))
}

test "a card's knots are listed in its order and marked, and opening it saves nothing" {
  tab = open_with([three_twist()], album: [three_twist(), stevedore()])
  before = all_saved(tab)
  tab.visit(link_to(five_knots()))
  expect entries(tab) == [
    "65: New to you",
    "9: You have this knot",
    "1,849: New to you",
    "7: You have this knot",
    "25: New to you",
  ]
  expect tally(tab) == "You already have 2 of these 5 knots."
  expect tab.count(css(".checklist .hint")) == 0

  tab.click("Make your own")
  expect progress(tab) == "2 of 43" and all_saved(tab) == before
}

test "the new knots are kept with the sender's settings, and my own card is left alone" {
  set_time_limit(120s)
  tab = open_with([three_twist()], album: [three_twist(), stevedore()])
  tab.type("Greeting", "Joyeux Noël")
  tab.click("Wreath")
  own_design = tab.stored(:local, "design")
  tab.visit(link_to(five_knots()))
  tab.click(keep_new)
  expect messages(tab) == ["Added 3 knots to your album. ×"]
  for is_reloaded in [false, true] {
    if is_reloaded { tab.reload() }
    expect entries(tab) == ["65", "9", "1,849", "7", "25"].map(it => "{it}: You have this knot")
    expect tally(tab) == "You already have 5 of these 5 knots." and tab.is_disabled(keep_new)
  }

  tab.click("Make your own")
  expect has_album(tab, five_knots()) and has_card(tab, [three_twist()])
  tab.click("Put the album's 1,849 on the dials")
  expect on_dials(tab) == knot_1849() and tab.stored(:local, "design") == own_design
  expect tab.name_of(card_picture)
    == "A card of a wreath with knots whose determinants are 7. Joyeux Noël"
}

test "the card's picture is the same whatever the marks are" {
  set_time_limit(120s)
  tab = open_still(link_to(five_knots()))
  all_new = saved_picture(tab)
  tab.click(keep_new)
  if each(false, true) { tab.reload() }
  expect saved_picture(tab) == all_new
}

test "the knots of a card that's older than the album count, without a save" {
  tab = open_with([three_twist(), stevedore()])
  before = all_saved(tab)
  tab.visit(link_to([stevedore(), three_twist()]))
  expect tally(tab) == "You already have 2 of these 2 knots." and all_saved(tab) == before
  expect tab.is_disabled(keep_new)
}

test "a keep saves the knots of a card that's older than the album, but doesn't count them" {
  tab = open_with([three_twist(), stevedore()])
  tab.visit(link_to([square_knot(), knot_25()]))
  tab.click(keep_new)
  expect messages(tab) == ["Added 1 knot to your album. ×"]
  tab.click("Make your own")
  expect has_album(tab, [three_twist(), stevedore(), knot_25()])
}

test "a knot that only shares a determinant with the album's is called neither mine nor new" {
  tab = open_with([], album: [stevedore(), three_twist()])
  tab.visit(link_to([square_knot(), three_twist(), knot_25()]))
  expect entries(tab) == ["9: Same number as yours", "7: You have this knot", "25: New to you"]
  expect tally(tab) == "You already have 1 of these 3 knots."
  expect tab.has_text(css(".checklist .hint"), "may or may not be your knot")

  tab.click(keep_new)
  expect messages(tab) == ["Added 1 knot to your album. ×"] and tab.is_disabled(keep_new)
  expect entries(tab)[0] == "9: Same number as yours"
  expect tally(tab) == "You already have 2 of these 3 knots."
  tab.click("Make your own")
  expect has_album(tab, [stevedore(), three_twist(), knot_25()])
}

test "a card of one knot is counted in the singular" {
  tab = open_still(link_to([knot_14641()]))
  expect entries(tab) == ["14,641: New to you"] and tally(tab) == "You already have 0 of 1 knot."
  tab.click(keep_new)
  expect messages(tab) == ["Added 1 knot to your album. ×"]
  expect tally(tab) == "You already have 1 of 1 knot."
}

test "a string that was left off the card is left out" {
  tab = open_still(link_to([three_twist(), near_miss(), knot_25()]))
  expect tab.has_text(css(".alert"), "1 string was left off")
  expect entries(tab) == ["7: New to you", "25: New to you"]
  expect tally(tab) == "You already have 0 of these 2 knots."
  tab.click(keep_new)
  tab.click("Make your own")
  expect has_album(tab, [three_twist(), knot_25()])
}

test "a link with no knots to show has no checklist" {
  whole = link_to([three_twist()])
  tab = open_still(whole)
  expect tab.count(css(".checklist")) == 1 and tab.is_visible(keep_new)
  for address in [link_to([near_miss()]), link_to([]), "{whole.first_bytes(40)}"] {
    tab.visit(address)
    expect tab.is_visible("Make your own") and tab.count(css(".checklist, .tally, .entry")) == 0
    expect not tab.is_visible(keep_new)
  }
}

test "the marks follow another tab's save" {
  tab = open_still(link_to([three_twist(), stevedore()]))
  save_elsewhere(tab, :album, [stevedore()])
  expect entries(tab) == ["7: New to you", "9: You have this knot"]
}

test "a keep goes to the newest saved album, and counts just what it added" {
  tab = open_with([], album: [three_twist()])
  tab.visit(link_to([three_twist(), stevedore(), knot_25()]))
  save_elsewhere(tab, :album, [three_twist(), stevedore(), starting_65()], is_heard: false)
  tab.click(keep_new)
  expect messages(tab) == ["Added 1 knot to your album. ×"]
  expect tally(tab) == "You already have 3 of these 3 knots."
  tab.click("Make your own")
  expect has_album(tab, [three_twist(), stevedore(), knot_25(), starting_65()])
}

test "a keep never replaces a knot that the tab hadn't heard of, and then saves nothing" {
  tab = open_still(link_to([starting_65()]))
  if each(true, false) {
    save_elsewhere(tab, :album, [other_65()], is_heard: false)
  } else {
    save_elsewhere(tab, :card, [other_65()], is_heard: false)
  }

  before = all_saved(tab)
  tab.click(keep_new)
  expect messages(tab) == ["Added 0 knots to your album. ×"] and all_saved(tab) == before
  expect entries(tab) == ["65: Same number as yours"] and tab.is_disabled(keep_new)
}

test "two tabs keep from two friends' cards, and the album has both" {
  set_time_limit(120s)
  first = open_still(link_to([three_twist(), stevedore()]))
  second = open_still(link_to([square_knot(), knot_25()]))
  first.click(keep_new)
  second.click(keep_new)
  expect messages(first) == ["Added 2 knots to your album. ×"]
  expect messages(second) == ["Added 1 knot to your album. ×"]
  first.click("Make your own")
  expect has_album(first, [three_twist(), stevedore(), knot_25()])
}

test "a keep sets an unreadable album aside, and leaves an unreadable card as it is" {
  cut_short = `{"settings":[{"wid`
  tab = open_still(link_to([three_twist()]))
  for name in ["knots", "album"] { tab.store(:local, name, cut_short) }
  tab.click(keep_new)
  expect tab.stored(:local, "album.unread") == cut_short
    and tab.stored(:local, "knots") == cut_short
  tab.click("Make your own")
  expect has_album(tab, [three_twist()]) and notices(tab) == ["Your saved knots couldn't be read."]
}

test "a keep that the browser won't save is told of, and is saved with a later change" {
  set_time_limit(120s)
  tab = open_still(link_to([three_twist()]))
  tab.set_storage_full(true)
  tab.click(keep_new)
  expect tab.screen().contains("couldn't be saved") and messages(tab).is_empty()

  tab.set_storage_full(false)
  tab.click("Make your own")
  tab.click(keep_it)
  tab.reload()
  expect has_album(tab, [three_twist(), starting_65()])
}

test "each picture is of the sender's setting, and not the album's" {
  set_time_limit(120s)
  tab = open_with([], album: [square_knot()])
  tab.visit(link_to([stevedore(), three_twist()]))
  (first, last) = (css(".entry:first-child canvas"), css(".entry:last-child canvas"))
  expect thumbnail_shows(tab, first, stevedore()) and not thumbnail_shows(tab, first, square_knot())
  expect thumbnail_shows(tab, last, three_twist()) and not thumbnail_shows(tab, last, stevedore())
}

test "on a phone a full card comes first, then the count, and then a list that fits" {
  set_time_limit(120s)
  tab = open_with([], album: rarest()[..3] + [stevedore()])
  tab.visit(link_to(rarest()[..14] + [square_knot()]))
  for width in [320, 390] {
    tab.resize(width, 700)
    (picture, count) = (tab.bounding_box(card_picture), tab.bounding_box(css(".tally")))
    expect picture.y + picture.height < count.y < tab.bounding_box(css(".checklist ol")).y
    expect not tab.overflows_horizontally(css("html"))
    for n in 1..=15 {
      expect not tab.overflows_horizontally(css(".entry:nth-child({n})"))
    }
  }
}
