import json
import test_tabs { becomes_true, css, wait }
import ./labels { hang_it, start_collecting }
import ./samples { other_65, rarest, starting_65, stevedore, three_twist, tied }
import ./tabs {
  collected, has_card, link_to, messages, notices, numbers, open_still, open_with, open_with_text,
  save_elsewhere, saved_in,
}

with test_tabs

test "Undo brings back a whole card after Collect has filled it, and can be undone in turn" {
  set_time_limit(120s)
  mine = [three_twist(), stevedore(), starting_65()].list()
  tab = open_with(mine)
  tab.set_frame_rate(4)
  tab.click("Take all down")
  tab.click(start_collecting)
  expect becomes_true(9s, () => tab.is_visible(start_collecting))
  found = saved_in(tab, :card)
  expect found.size == 15

  tab.click("Undo")
  expect has_card(tab, mine + found.filter(it => tied(it).determinant is not (7 | 9 | 65))[..12])
  expect messages(tab) == ["Took down 3 knots to make room. Undo ×"]
  tab.click("Undo")
  expect has_card(tab, found)
  expect messages(tab) == ["Took down 3 knots to make room. Undo ×"]
}

test "a later knot gives way to a returning one that has its determinant" {
  tab = open_with([three_twist(), other_65(), stevedore()])
  tab.click("Take all down")
  tab.click(hang_it)
  tab.click("Undo")
  expect has_card(tab, [three_twist(), other_65(), stevedore()])
  expect messages(tab) == ["Took down 1 knot to make room. Undo ×"]
  tab.click("Undo")
  expect has_card(tab, [starting_65(), three_twist(), stevedore()])
  expect messages(tab) == ["Took down 1 knot to make room. Undo ×"]

  // A message's time doesn't run while the pointer is on it.
  tab.hover(css("h1"))
  tab.set_frame_rate(4)
  wait(9s)
  expect tab.is_visible("Undo")
  wait(2s)
  expect messages(tab).is_empty()
}

test "on a full card the later knot gives way, even at the front or from another tab" {
  set_time_limit(120s)
  full = rarest()
  tab = open_with(full)
  tab.click("Take down knot {numbers(full)[2]}")
  later_first = [starting_65()] + full[..2] + full[3..]
  if each(true, false) {
    tab.click(hang_it)
    tab.drag("Put knot 65 on the dials", css(".sortable-row:first-child .sortable-handle"))
    expect has_card(tab, later_first)
  } else {
    save_elsewhere(tab, :card, later_first, is_heard: false)
  }

  tab.click("Undo")
  expect has_card(tab, full)
  expect messages(tab) == ["Took down 1 knot to make room. Undo ×"]
}

test "a knot that was hung again just moves to its old position" {
  tab = open_with([starting_65(), three_twist()])
  tab.click("Take down knot 65")
  tab.click(hang_it)
  tab.click("Undo")
  expect has_card(tab, [starting_65(), three_twist()]) and messages(tab).is_empty()
}

test "each of several Undos brings back its own knot, and the order if the newest goes first" {
  (first, order) = each(("first-child", "7 9 65"), ("last-child", "9 7 65"))
  tab = open_with([three_twist(), stevedore(), starting_65()])
  tab.click("Take down knot 7")
  tab.click("Take down knot 9")
  expect tab.texts(css(".toast")) == ["Took down knot 9. Undo ×", "Took down knot 7. Undo ×"]
  tab.click(css(".toast:{first} button", text: "Undo"))
  tab.click("Undo")
  expect collected(tab).join(" ") == order and messages(tab).is_empty()
}

test "knots that come back while another tab is collecting are all kept" {
  set_time_limit(120s)
  mine = [three_twist(), stevedore(), starting_65()].list()
  tab = open_with(mine)
  other = open_still()
  for it in [tab, other] { it.set_frame_rate(4) }
  tab.click("Take all down")
  other.click(start_collecting)
  wait(1s)
  expect other.is_visible("Stop collecting") and not collected(tab).is_empty()
  tab.click("Undo")
  expect becomes_true(30s, () => other.is_visible(start_collecting))

  card = saved_in(tab, :card)
  expect card.size == 15 and card[..3] == mine and has_card(tab, card) and has_card(other, card)
}

test "saved settings that can't be read are left off alone, and counted" {
  too_fast = json.encode(stevedore()).replace(`"width":{"frequency":3`, `"width":{"frequency":11`)
  text = `{"settings":[`
    + json.encode(three_twist())
    + ",{too_fast},\"tinsel\","
    + json.encode(starting_65())
    + "]}"
  tab = open_with_text(card: text)
  expect collected(tab) == ["7", "65"] and notices(tab) == ["2 saved knots couldn't be read."]
  expect tab.stored(:local, "knots") == text

  tab.click("Take down knot 7")
  tab.reload()
  expect has_card(tab, [starting_65()]) and notices(tab).is_empty()
}

test "saved text that isn't a list of settings opens a bare card, says so, and is kept aside" {
  text = `{"settings":[{"wid`
  tab = open_with_text(card: text)
  expect collected(tab).is_empty() and notices(tab) == ["Your saved knots couldn't be read."]
  expect tab.stored(:local, "knots") == text

  tab.click(hang_it)
  tab.reload()
  expect has_card(tab, [starting_65()]) and notices(tab).is_empty()
  expect tab.stored(:local, "knots.unread") == text
}

test "any change to the card ends the notice, and the old text is kept aside" {
  set_time_limit(120s)
  text = json.fill(`{"settings":[?,"tinsel",?]}`, three_twist(), stevedore())
  tab = open_with_text(card: text)
  expect notices(tab) == ["1 saved knot couldn't be read."]
  match each(some(hang_it), some("Take down knot 7"), some("Take all down"), none) {
    some(control) => tab.click(control)
    none => tab.drag("Put knot 7 on the dials", "Take down knot 9")
  }

  expect notices(tab).is_empty() and tab.stored(:local, "knots.replaced") == text
  tab.reload()
  expect notices(tab).is_empty()
}

test "a card from a link says nothing of this browser's own saved knots" {
  tab = open_with_text(card: "tinsel")
  expect notices(tab) == ["Your saved knots couldn't be read."]
  tab.visit(link_to([three_twist()]))
  expect tab.is_visible("A card for you") and notices(tab).is_empty()
}
