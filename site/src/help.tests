import test_tabs { css, open_tab }

with test_tabs

test "the help says what three stars need" {
  tab = open_tab("/")
  tab.click("How to play")
  expect tab.screen()
    .contains("Three stars need every piece in its place and of about the right size.")
  expect tab.screen().contains("Where strips of the same filling cross, either may be on top.")
  expect tab.screen().contains("Where different fillings cross, the one on top counts")
}

test "How to play explains the day, and still opens at its top on a phone" {
  tab = open_tab("/")
  tab.resize(390, 800)
  tab.click("How to play")
  expect tab.bounding_box(css(".help h2")).y > 0.0
  expect tab.texts(css(".help h3")) == ["A day at the stall"]
  expect tab.texts(css(".help ul strong")) == [
    "The bowls run out.",
    "The supplier gets meaner.",
    "Each star pays 1,000 shillings,",
    "You get one roll each,",
    "Rent is 10,000.",
  ]
  expect tab.has_text(
    css(".help ul"),
    "Each bowl opens with 3 g less for every day after the first",
  )
}
