// Saves that the browser refuses, with another tab saving in between.
import test_tabs { BrowserTab, css }
import ./samples { knot_14641, knot_1849, knot_25, other_65, starting_65, stevedore, three_twist }
import ./tabs { dial, has_album, has_card, link_to, open_still, open_with_album }

with test_tabs

const keep_it = "Keep it in the album"
const keep_new = "Keep the new ones"

fn says_unsaved(tab: BrowserTab) -> Bool { tab.screen().contains("couldn't be saved") }

// Takes these steps in a second tab. For saves that the first tab misses, the second is in another
// browser, and its storage is copied over without a word.
fn in_other_tab(tab: BrowserTab, is_heard: Bool, steps: fn(BrowserTab)) {
  other = open_still(browser: if is_heard { "tab" } else { "unheard" })
  if not is_heard { copy_storage(tab, other) }
  other.reload()
  steps(other)
  if not is_heard { copy_storage(other, tab) }
  other.close()
}

fn copy_storage(from: BrowserTab, to: BrowserTab) {
  for name in from.stored_keys(:local) {
    to.store(:local, name, from.stored(:local, name), is_heard: false)
  }
}

test "after a refused keep, the next save has both tabs' knots" {
  set_time_limit(120s)
  tab = open_still(link_to([three_twist(), stevedore()]))
  tab.set_storage_full(true)
  tab.click(keep_new)
  expect says_unsaved(tab)

  tab.set_storage_full(false)
  theirs = link_to([knot_14641(), knot_1849()])
  in_other_tab(tab, each(true, false), other => {
    other.visit(theirs)
    other.click(keep_new)
  })

  tab.click("Make your own")
  tab.click(keep_it)
  all_five = [three_twist(), stevedore(), starting_65(), knot_1849(), knot_14641()]
  expect has_album(tab, all_five) and not says_unsaved(tab)
  tab.reload()
  expect has_album(tab, all_five)
  expect open_still(theirs).texts(css(".entry .mark"))
    == ["You have this knot", "You have this knot"]
}

test "a place that both tabs have filled keeps the saved setting" {
  set_time_limit(120s)
  tab = open_with_album([knot_25()], [knot_25()])
  tab.set_storage_full(true)
  tab.click(keep_it)
  tab.set_storage_full(false)
  in_other_tab(tab, each(true, false), other => {
    for setting in [other_65(), stevedore()] {
      dial(other, setting)
      other.click(keep_it)
    }
  })

  tab.click("Take down knot 25")
  expect not says_unsaved(tab)
  tab.reload()
  expect has_card(tab, []) and has_album(tab, [stevedore(), knot_25(), other_65()])
}
