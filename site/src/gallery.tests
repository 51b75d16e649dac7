import test_tabs { BrowserTab, css, wait }
import ./labels { keep_instead, keep_it }
import ./samples { other_65, rarest, square_knot, starting_65, stevedore, three_twist, tied }
import ./tabs {
  dial, has_album, has_card, messages, on_dials, open_still, open_with, place_text, progress,
  save_elsewhere, thumbnail_shows,
}
import ./waves { Setting }

with test_tabs

test "a new browser's album has 43 empty places, and eight are rare" {
  tab = open_still()
  expect progress(tab) == "0 of 43" and tab.count(css(".place canvas")) == 0
  expect tab.texts(css(".place .number")).join("; ")
    == "1; 7; 9; 15; 17; 23; 25; 33; 49; 63; 65; 73; 89; 105; 121; 145; 153; 169; 209; 249; 289; 423; 441; 455; 505; 639; 681; 1,025; 1,849; 2,009; 2,415; 3,425; 3,479; 4,095; 8,281; 14,641; 16,225; 26,257; 35,055; 43,681; 81,345; 83,647; 129,761"
  expect tab.texts(css(".place:has(.rare) .number")).join("; ")
    == "23; 33; 505; 681; 2,009; 3,425; 14,641; 83,647"
  expect tab.texts(css(".rare")) == List.filled(8, "Rare")
  expect tab.has_text(
    css("#album"),
    "A place stands for a determinant, which different knots can share.",
  )

  tab.click("Your album: 0 of 43")
  expect 0.0 <= tab.bounding_box(css("#album h2")).y < 100.0
}

test "a place's picture puts the album's setting on the dials, and not the card's" {
  tab = open_with([starting_65()], album: [other_65()])
  tab.click("Put the album's 65 on the dials")
  expect on_dials(tab) == other_65() and tab.bounding_box("The string of lights").y > 0.0
}

fn shows(tab: BrowserTab, determinant: Int, setting: Setting) -> Bool {
  thumbnail_shows(tab, css("#place-{determinant} canvas"), setting)
}

test "a place shows its own setting's picture, and follows it when that's replaced" {
  set_time_limit(120s)
  tab = open_with([], album: [three_twist(), stevedore()])
  expect shows(tab, 7, three_twist()) and shows(tab, 9, stevedore())
  expect not shows(tab, 9, square_knot())
  save_elsewhere(tab, :album, [three_twist(), square_knot()])
  expect shows(tab, 9, square_knot())
}

test "the album fits a phone" {
  tab = open_with(rarest()[..5], album: rarest())
  tab.resize(each(320, 390), 700)
  expect not tab.overflows_horizontally(css("html"))
  for it in places.all {
    expect not tab.overflows_horizontally(css("#place-{it.determinant}"))
  }
}

test "knots that were taken down can be hung again from the album, each at the end" {
  tab = open_with([three_twist(), stevedore()])
  tab.click("Take all down")
  tab.reload()
  expect has_card(tab, []) and place_text(tab, 7) == "7 Hang"
  tab.click("Hang 9")
  expect tab.is_focused(css("#place-9"))
  tab.click("Hang 7")
  expect has_card(tab, [stevedore(), three_twist()]) and place_text(tab, 7) == "7 On your card"
}

test "Hang waits for room on the card" {
  set_time_limit(120s)
  tab = open_with(rarest())
  tab.click(keep_it)
  expect progress(tab) == "16 of 43" and tab.is_disabled("Hang 65")
  tab.click("Take down knot 423")
  expect progress(tab) == "16 of 43"
  tab.click("Hang 65")
  expect has_card(tab, rarest().filter(it => tied(it).determinant != 423) + [starting_65()])
}

test "Swap takes the card's knot down with Undo, and leaves the album alone" {
  set_time_limit(120s)
  (card, swapped) =
    ([three_twist(), starting_65(), stevedore()], [three_twist(), other_65(), stevedore()])
  tab = open_with(card)
  tab.set_frame_rate(4)
  dial(tab, other_65())
  tab.click(keep_instead)
  tab.hover(css("h1"))
  wait(11s)
  expect place_text(tab, 65) == "65 Swap"

  tab.click("Swap 65")
  expect has_card(tab, swapped) and has_album(tab, swapped)
  expect messages(tab) == ["Took down knot 65. Undo ×"] and place_text(tab, 65) == "65 On your card"
  tab.click("Undo")
  expect has_card(tab, card) and has_album(tab, swapped)
  expect messages(tab) == ["Took down 1 knot to make room. Undo ×"]
}

test "Swap works on a full card" {
  set_time_limit(120s)
  tab = open_with(rarest()[..3] + [starting_65()] + rarest()[4..], album: [other_65()])
  tab.click("Swap 65")
  expect has_card(tab, rarest()[..3] + [other_65()] + rarest()[4..])
}

test "Swap goes by the newest card, and takes nothing down if the old knot has gone" {
  elsewhere: List<Setting> = each([three_twist()], [three_twist(), other_65()])
  tab = open_with([starting_65()], album: [other_65()])
  save_elsewhere(tab, :card, elsewhere, is_heard: false)
  tab.click("Swap 65")
  expect has_card(tab, [three_twist(), other_65()]) and messages(tab).is_empty()
}

test "Hang never takes down a knot that the tab hadn't heard of" {
  tab = open_with([], album: [other_65()])
  save_elsewhere(tab, :card, [starting_65()], is_heard: false)
  tab.click("Hang 65")
  expect has_card(tab, [starting_65()]) and place_text(tab, 65) == "65 Swap"
}
