import ./samples { three_twist }

test "a card reads back from its link" (card: Sent) {
  expect parse(write(card)) == if card.settings.size <= 15 { some(card) } else { none }
}

test "a link that's cut short is refused" {
  text = write(Sent { settings: [three_twist()], design: Design {} })
  expect parse(text[..each(0..text.size)]) is none
}

test "a link is refused if it has a frequency that the dials don't, or too many knots" {
  expect parse(codec.base64_url(`{"knots":[[3,40,2,11,7,0]],"design":{}}`))?.settings
    == [three_twist()]
  expect parse(codec.base64_url(`{"knots":[[3,40,2,11,701,0]],"design":{}}`)) is none
  expect parse(write(Sent { settings: List.filled(16, three_twist()), design: Design {} })) is none
}
