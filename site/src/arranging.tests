import test_tabs { css, open_blank_tab, open_tab, wait }
import ./helpers { click_each, play_ring }

with test_tabs

test "children join from the bench, and leave from the bench or the ring" {
  tab = open_tab("/")
  expect tab.count(css(".player")) == 5 and tab.count(css(".player .hat")) == 1
  tab.click("Hana in a hat")
  expect tab.is_visible("Hana in a hat, place 6")
  tab.click("Ben, place 2")
  tab.click("Ada")
  expect tab.is_visible("Gus in a hat, place 1") and tab.is_visible("Hana in a hat, place 4")
  expect tab.count(css(".player")) == 4 and tab.count(css(".player .hat")) == 2
}

test "the arrow keys move a child round the ring" {
  tab = open_tab("/")
  tab.press_in("Ada, place 1", "right")
  expect tab.is_focused("Ada, place 2") and tab.is_visible("Ben, place 1")
  tab.press("left")
  tab.press("left")
  expect tab.is_focused("Ada, place 5") and tab.is_visible("Dev, place 4")
}

test "a child who's dragged changes places, and stays in the ring" {
  tab = open_tab("/")
  tab.drag("Ada, place 1", "Cleo, place 4")
  expect tab.is_visible("Ada, place 4") and tab.is_visible("Cleo, place 3")
  expect tab.count(css(".player")) == 5
}

test "Escape puts a dragged child back" {
  tab = open_tab("/")
  tab.hover("Ada, place 1")
  tab.pointer_down()
  tab.hover("Gus in a hat, place 3")
  expect tab.is_visible("Ada, place 3")
  tab.press("escape")
  tab.pointer_up()
  expect tab.is_visible("Ada, place 1") and tab.count(css(".player")) == 5
}

test "a finger drags a child, and a tap sends one to the bench" {
  tab = open_blank_tab()
  tab.add_touch_screen()
  tab.resize(390, 800)
  tab.visit("/")
  tab.finger_down("Ada, place 1", 20.0, 20.0)
  tab.finger_move("Ben, place 2", 20.0, 0.0)
  tab.finger_move("Gus in a hat, place 3", 20.0, 20.0)
  tab.finger_up()
  expect tab.is_visible("Ada, place 3")
  wait(1s)
  tab.tap("Dev, place 5")
  expect tab.count(css(".player")) == 4
}

test "the ring can be cleared, and filled again in any order" {
  tab = open_tab("/")
  tab.click("Clear the ring")
  expect tab.count(css(".player")) == 0 and tab.is_disabled("Clear the ring")
  click_each(tab, ["Iris in a hat", "Femi", "Ada"])
  expect tab.is_visible("Iris in a hat, place 1") and tab.is_visible("Ada, place 3")
}

test "playing the suggested rings leaves one rhyme" {
  tab = open_tab("/?yard=night&secret=5")
  while not tab.is_disabled("Suggest a ring") {
    tab.click("Suggest a ring")
    play_ring(tab)
  }

  expect tab.is_visible("Only one rhyme fits now.")
}

test "the places run clockwise from the arch" {
  tab = open_tab("/")
  arch = tab.bounding_box(css(".arch"))
  first = tab.bounding_box("Ada, place 1")
  second = tab.bounding_box("Ben, place 2")
  last = tab.bounding_box("Dev, place 5")
  expect last.x < arch.x < first.x < second.x and first.y < second.y
}
