import test_tabs { css, open_tab, wait }
import ./album { cubes_in, open_from, tab_with_full_album }
import ./links { Copier, LockedClipboard }
import ./pattern { heart_code, plain }
import ./viewer { figure, is_on, rests_at }

with test_tabs

test "at 1000 by 700, all of the panel shows without scrolling, with any tool" {
  set_time_limit(2m)
  tab = open_tab("/#{heart_code}")
  tab.resize(1000, 700)
  for tool in Tool.all {
    tab.click(tool.label)
    footer = tab.bounding_box(css("aside footer"))
    expect tab.bounding_box(css("h1")).y > 10.0 and footer.y + footer.height < 689.0
    expect not tab.overflows_horizontally(css("aside, aside button"))
  }
}

test "three messages at once are all in the window, and clear of the pavement and of Keep" {
  set_time_limit(2m)
  (width, height) = each((1000, 700), (390, 800))
  tab = open_tab("/#{heart_code}")
  tab.resize(width, height)
  tab.set_storage_full(true)
  for button in ["Star", "Keep", "Keep"] { tab.click(button) }
  messages = tab.bounding_boxes(css(".toast"))
  expect messages.size == 3
  for box in messages {
    expect not box.overlaps(tab.bounding_box(css("canvas")))
      and not box.overlaps(tab.bounding_box("Keep"))
    expect min(box.x, box.y) >= 0.0
      and box.x + box.width <= F64(width)
      and box.y + box.height <= F64(height)
  }
}

test "a message is at the bottom of the window just while a dialog is open"
    with Copier = LockedClipboard {} {
  set_time_limit(2m)
  tab = open_tab("/#{heart_code}")
  tab.resize(1000, 700)
  for button in ["Keep", each("Album", "Help", "Copy link")] { tab.click(button) }
  expect tab.bounding_box(css(".toast")).y > 600.0
  tab.press("escape")
  expect tab.bounding_box(css(".toast")).y < 100.0
}

test "at 390 wide, Mirror fits beside Album, and can be pressed" {
  set_time_limit(2m)
  tab = open_tab("/#{heart_code}")
  tab.resize(390, 800)
  for button in ["Boil", "Mirror"] { tab.click(button) }
  expect is_on(tab, "Still") and not tab.overflows_horizontally(css("html, aside, aside button"))
  expect not tab.bounding_box("Mirror").overlaps(tab.bounding_box("Album"))
}

test "at 390 wide, a full album fits, and its last pattern and Recent can be reached" {
  set_time_limit(5m)
  tab = tab_with_full_album()
  tab.resize(390, 800)
  wait(6s)
  tab.click("Album")
  box = tab.bounding_box(css("dialog"))
  expect box.x >= 0.0 and box.x + box.width <= 390.0
  expect not tab.overflows_horizontally(css("html, aside, dialog, dialog li"))
  tab.click("Close")
  wait(1s)
  open_from(tab, "album", 24)
  expect rests_at(tab, plain(:hexagon, 12)) and cubes_in(tab, "recent") == [1056]
  open_from(tab, "recent", 1)
  expect figure(tab, "cubes") == 1056
}
