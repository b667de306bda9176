import test_tabs { css }
import ../helpers/steps { card, open_macleods }

with test_tabs

test "the chart picks out the pair in question, and joins their cards" {
  tab = open_macleods()
  expect tab.texts(css(".person.lit text"))
    == ["Dòmhnall", "McLeod", "c.1791–1863", "Donald", "MacLeod", "1790–1861"]
  expect tab.count(css(".person:not(.under)")) == 31 and tab.count(css(".tie-question")) == 0
  tab.click("Same person")
  expect tab.texts(css(".person[data-credit=both]:not(.under) text"))
    == ["Donald", "MacLeod", "1790–1861"]
  expect tab.count(css(".person:not(.under)")) == 30 and tab.count(css(".tie-question")) == 4
}

test "a dragged chart comes back for the next question" {
  tab = open_macleods()
  before = tab.bounding_box(card(4))
  tab.point_at(css("#chart"), 20.0, 20.0)
  tab.pointer_down()
  tab.point_at(css("#chart"), 20.0, 420.0)
  tab.pointer_up()
  expect (tab.bounding_box(card(4)).y - before.y).round() == 400.0
  tab.click("Same person")
  frame = tab.bounding_box(css("#chart"))
  expect tab.bounding_boxes(css(".person.lit")).map(box => box.overlaps(frame)) == [true, true]
}

test "dragging from a card doesn't open it, then or at the next click" {
  tab = open_macleods()
  tab.drag(card(4), card(2))
  tab.point_at(css("#chart"), 3.0, 3.0)
  tab.pointer_down()
  tab.pointer_up()
  expect not tab.is_visible("Close")
  tab.click(card(4))
  expect tab.is_visible("Close")
}
