import test_tabs { css, open_tab, role }

test "a picture says where its fillings land" with test_tabs {
  tab = open_tab("/")
  expect tab.count(css("canvas")) == 36
  expect tab.is_visible(
    role(
      :img,
      "Bananas, slice A: egg at 6 o'clock in turn 2, egg at 6 o'clock in turn 3, egg at 6 o'clock in turn 4",
    )
  )
}
