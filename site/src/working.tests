import test_tabs { css }
import ./samples { three_twist }
import ./tabs { open_still, open_with }

with test_tabs

const question = "How is the determinant worked out?"

// These rows were worked out by a separate program.
test "the crossing list is that of the knot on the dials" {
  tab = open_with([three_twist()])
  tab.click("Put knot 7 on the dials")
  tab.click(question)
  expect tab.texts(css(".views [aria-pressed=true]")) == ["Front"]
  expect tab.texts(css("tbody td")).chunks(4).list().map(row => row.join(" "))
    == ["1 2 7 1", "2 4 3 2", "3 4 6 3", "4 1 5 4", "5 7 2 5", "6 4 1 6", "7 5 4 7"]
}

test "a string that touches itself has no list" {
  tab = open_still()
  tab.click(question)
  tab.click("Width frequency 4")
  expect tab.is_visible("A string that touches itself has no crossing list.")
}
