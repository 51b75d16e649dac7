import test_tabs { css, open_tab }
import ./labels { hang_it }
import ./samples { near_miss, square_knot, stevedore, three_twist }
import ./tabs { card_picture, link_to, open_still, open_with }

with test_tabs

test "a friend who opens the link sees the same card, and keeps their own" {
  tab = open_with([stevedore(), three_twist()])
  tab.type("Greeting", "Frohe Weihnachten & 🎄")
  tab.click("Garland")
  tab.click("Copy a link to send")
  (_, query) = (tab.copied() else "").cut('?')

  friend = open_tab("/?{query else ""}", browser: "friend")
  expect friend.name_of(card_picture)
    == "A card of a garland with knots whose determinants are 9, 7. Frohe Weihnachten & 🎄"
  expect friend.count(css(".alert")) == 0
  friend.click("Make your own")
  expect friend.is_visible("Your card: 0 of 15") and friend.value("Greeting") == "Happy Holidays"
}

test "a bare card has no link to send" {
  tab = open_still()
  expect tab.is_disabled("Copy a link to send")
  tab.click(hang_it)
  expect tab.is_enabled("Copy a link to send")
}

test "a made-up link can't put a near miss or a repeated determinant on a card" {
  tab = open_still(link_to([stevedore(), near_miss(), square_knot()]))
  expect tab.name_of(card_picture)
    == "A card of a tree with knots whose determinants are 9. Happy Holidays"
  expect tab.has_text(css(".alert"), "2 strings were left off")
}

test "a broken link says so" {
  tab = open_still("/?card=eyJrbm90")
  expect tab.is_visible("This card can't be opened")
}

test "the link is shown only while it matches the card" {
  tab = open_with([three_twist()])
  tab.click("Copy a link to send")
  expect tab.is_visible("Link to this card") and tab.value("Link to this card") == tab.copied()
  tab.click("Pine")
  expect not tab.is_visible("Link to this card")
}
