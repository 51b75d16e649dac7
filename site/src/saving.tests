// Saves that the browser refuses, with another tab saving in between.
import json
import random { Rng }
import test_tabs { BrowserTab, css }
import ./design { Design, Line, Paper }
import ./labels { hang_it, keep_instead, keep_it, keep_new }
import ./samples {
  knot_14641, knot_1849, knot_25, other_65, square_knot, starting_65, stevedore, three_twist, tied,
  whole_album,
}
import ./tabs {
  collected, dial, has_album, has_card, in_order, link_to, numbers, on_dials, open_still, open_with,
  save_elsewhere, saved_in, style,
}
import ./waves { Setting }

with test_tabs

fn says_unsaved(tab: BrowserTab) -> Bool { tab.screen().contains("couldn't be saved") }

// Takes these steps in a second tab. For saves that the first tab misses, the second is in another
// browser, and its storage is copied over without a word.
fn in_other_tab(tab: BrowserTab, is_heard: Bool, steps: fn(BrowserTab)) {
  other = open_still(browser: if is_heard { "tab" } else { "unheard" })
  if not is_heard { copy_storage(tab, other) }
  other.reload()
  steps(other)
  if not is_heard { copy_storage(other, tab) }
  other.close()
}

fn copy_storage(from: BrowserTab, to: BrowserTab) {
  for name in from.stored_keys(:local) {
    to.store(:local, name, from.stored(:local, name), is_heard: false)
  }
}

test "after a refused keep, the next save has both tabs' knots" {
  set_time_limit(120s)
  tab = open_still(link_to([three_twist(), stevedore()]))
  tab.set_storage_full(true)
  tab.click(keep_new)
  expect says_unsaved(tab)

  tab.set_storage_full(false)
  theirs = link_to([knot_14641(), knot_1849()])
  in_other_tab(tab, each(true, false), other => {
    other.visit(theirs)
    other.click(keep_new)
  })

  tab.click("Make your own")
  tab.click(keep_it)
  all_five = [three_twist(), stevedore(), starting_65(), knot_1849(), knot_14641()]
  expect has_album(tab, all_five) and not says_unsaved(tab)
  tab.reload()
  expect has_album(tab, all_five)
  expect open_still(theirs).texts(css(".entry .mark"))
    == ["You have this knot", "You have this knot"]
}

test "a place that both tabs have filled keeps the saved setting" {
  set_time_limit(120s)
  tab = open_with([knot_25()], album: [knot_25()])
  tab.set_storage_full(true)
  tab.click(keep_it)
  tab.set_storage_full(false)
  in_other_tab(tab, each(true, false), other => {
    for setting in [other_65(), stevedore()] {
      dial(other, setting)
      other.click(keep_it)
    }
  })

  tab.click("Take down knot 25")
  expect not says_unsaved(tab)
  tab.reload()
  expect has_card(tab, []) and has_album(tab, [stevedore(), knot_25(), other_65()])
}

test "after a refused hang, the next go to the card that another tab has saved, if one has" {
  set_time_limit(120s)
  tab = open_with([], album: [three_twist(), stevedore(), knot_25(), starting_65()])
  tab.set_storage_full(true)
  tab.click("Hang 7")
  expect says_unsaved(tab)

  tab.set_storage_full(false)
  var first = three_twist()
  if each(some(true), some(false), none) is some(is_heard) {
    in_other_tab(tab, is_heard, other => other.click("Hang 9"))
    first = stevedore()
  }

  tab.click("Hang 25")
  expect has_card(tab, [first, knot_25()]) and not says_unsaved(tab)
  tab.click("Hang 65")
  tab.reload()
  expect has_card(tab, [first, knot_25(), starting_65()])
}

test "a knot that's dropped for another tab's card stays in the album" {
  set_time_limit(120s)
  tab = open_still()
  tab.set_storage_full(true)
  tab.click(hang_it)
  tab.set_storage_full(false)
  in_other_tab(tab, each(true, false), other => {
    dial(other, stevedore())
    other.click(hang_it)
  })

  dial(tab, three_twist())
  tab.click(hang_it)
  expect not says_unsaved(tab)
  tab.reload()
  expect has_card(tab, [stevedore(), three_twist()])
  expect has_album(tab, [three_twist(), stevedore(), starting_65()])
}

test "after refused words, the next change goes to the words and style that another tab has saved" {
  set_time_limit(120s)
  tab = open_still()
  tab.set_storage_full(true)
  tab.type("Signature", "Ann")
  tab.set_storage_full(false)
  in_other_tab(tab, each(true, false), other => other.click("Berry"))

  tab.click("Wreath")
  expect not says_unsaved(tab)
  tab.reload()
  expect style(tab) == ["Wreath", "Berry", "Festive"]
  expect tab.value("Signature") == ""
}

test "a change of paper alone saves the card, the album and the words that were refused" {
  set_time_limit(120s)
  tab = open_still()
  tab.set_storage_full(true)
  tab.type("Signature", "Ann")
  tab.click(hang_it)
  expect says_unsaved(tab)

  tab.set_storage_full(false)
  tab.click("Berry")
  expect not says_unsaved(tab)
  tab.reload()
  expect has_card(tab, [starting_65()]) and has_album(tab, [starting_65()])
  expect tab.value("Signature") == "Ann" and style(tab) == ["Tree", "Berry", "Festive"]
}

test "a tab that hears of another's card shows it at once, even one that was changed back" {
  set_time_limit(120s)
  tab = open_with([knot_25()], album: [three_twist(), knot_25()])
  tab.set_storage_full(true)
  tab.click("Hang 7")
  tab.set_storage_full(false)
  expect collected(tab) == ["25", "7"]
  in_other_tab(tab, true, other => {
    other.click("Take down knot 25")
    other.click("Undo")
  })

  expect has_card(tab, [knot_25()])
}

test "making room by clearing the site's data drops nothing that's waiting to be saved" {
  set_time_limit(120s)
  tab = open_with([knot_25()], album: [three_twist(), knot_25()])
  tab.set_storage_full(true)
  tab.click("Hang 7")
  tab.set_storage_full(false)
  tab.store(:local, "knots", none)
  tab.click(hang_it)
  expect has_card(tab, [knot_25(), three_twist(), starting_65()]) and not says_unsaved(tab)
}

test "a friend's card saves the album's refused knots, but never the refused card" {
  set_time_limit(120s)
  tab = open_with([], album: [])
  tab.visit(link_to([three_twist()]))
  tab.click("Make your own")
  tab.set_storage_full(true)
  tab.click(hang_it)
  tab.set_storage_full(false)
  tab.back()
  tab.click(keep_new)
  expect saved_in(tab, :album) == [three_twist(), starting_65()]
  expect saved_in(tab, :card).is_empty() and says_unsaved(tab)
}

// A plain model of what's saved, and of what the tab has once it has caught up.
data Belongings { card: List<Setting> = [], album: List<Setting> = [], design: Design = Design {} }
data Model { saved: Belongings = Belongings {}, own: Belongings = Belongings {} }

// The first settings, and then each of the others whose determinant is new.
fn joined(first: [Setting], others: [Setting]) -> List<Setting> {
  first + others.filter(it => first.all(held => tied(held).determinant != tied(it).determinant))
}

fn Belongings.hang(edit self, setting: Setting) {
  @card = joined(@card, [setting])
  @album = joined(@album, @card)
}

// Several of these share a place, so that the tabs disagree.
fn any_setting(edit rng: Rng) -> Setting {
  choices = whole_album()[1..8]
    + [three_twist(), stevedore(), square_knot(), knot_25(), starting_65(), other_65()]
  rng.choice(choices) else never
}

fn save_in_other_tab(tab: BrowserTab, edit model: Model, edit rng: Rng) {
  var next = model.saved
  match rng.below(3) {
    0 => next.hang(any_setting(edit rng))
    1 => next.album = joined(next.album, [any_setting(edit rng)])
    else => next.design.greeting = Line("{next.design.greeting}!")
  }

  is_heard = rng.below(2) == 0
  if next.card != model.saved.card {
    save_elsewhere(tab, :card, next.card, is_heard: is_heard)
    model.own.card = next.card
  }

  if next.album != model.saved.album {
    save_elsewhere(tab, :album, next.album, is_heard: is_heard)
    model.own.album = joined(next.album, model.own.album)
  }

  if next.design != model.saved.design {
    tab.store(:local, "design", json.encode(next.design), is_heard: is_heard)
    model.own.design = next.design
  }

  model.saved = next
}

// Returns false if the page offered no button for the change that was drawn.
fn change_in_this_tab(tab: BrowserTab, edit own: Belongings, edit rng: Rng) -> Bool {
  kind = rng.below(4)
  if kind == 0 {
    own.design.paper = rng.choice(Paper.all) else never
    tab.click(own.design.paper.label)
    expect tab.value("Greeting") == own.design.greeting
    return true
  }

  if kind == 1 and rng.choice(collected(tab)) is some(number) {
    tab.click("Put knot {number} on the dials")
    taken = on_dials(tab)
    tab.click("Take down knot {number}")
    own.card.retain(it => it != taken)
  } else {
    setting = any_setting(edit rng)
    dial(tab, setting)
    if kind == 2 and tab.is_enabled(hang_it) {
      tab.click(hang_it)
      own.hang(setting)
    } else if tab.is_visible(keep_instead) {
      tab.click(keep_instead)
      own.album = joined([setting], own.album)
    } else {
      if tab.is_disabled(keep_it) { return false }
      tab.click(keep_it)
      own.album = joined(own.album, [setting])
    }
  }

  expect collected(tab) == numbers(own.card)
  expect tab.texts(css(".filled .number")) == numbers(in_order(own.album))
  true
}

fn Belongings.sorted(self) -> Belongings { Belongings { ..self, album: in_order(@album) } }

fn in_storage(tab: BrowserTab) -> Belongings {
  design = json.decode<Design>(tab.stored(:local, "design") else `{}`)
  Belongings { card: saved_in(tab, :card), album: saved_in(tab, :album), design }
}

test "however refusals and another tab's saves fall, a change with room saves both tabs' work" {
  set_time_limit(120s)
  var rng = random.new(each(0..6)), model = Model {}
  tab = open_with([], album: [])
  tab.set_frame_rate(1)
  for _ in 0..24 {
    if rng.below(5) < 2 {
      save_in_other_tab(tab, edit model, edit rng)
      continue
    }

    is_full = rng.below(2) == 0
    tab.set_storage_full(is_full)
    is_changed = change_in_this_tab(tab, edit model.own, edit rng)
    tab.set_storage_full(false)
    if not is_changed { continue }

    if not is_full { model.saved = model.own }
    expect in_storage(tab) == model.saved.sorted()
    if model.own.sorted() != model.saved.sorted() { expect says_unsaved(tab) }
    if not is_full { expect not says_unsaved(tab) }
  }
}
