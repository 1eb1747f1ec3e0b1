import test_tabs { BrowserTab, css, open_tab, role, wait }
import ./dice { Dice }
import ./outline { Stack }
import ./pattern { code_without_stairs, heart, heart_code, plain, scrambled }
import ./viewer { Viewer, figure, is_on, link_from, pattern_in, rests_at, still_without_gpu }

with test_tabs

// The cubes that each card of "album" or "recent" says that it has.
pub fn cubes_in(tab: BrowserTab, shelf: Str) -> List<Int> {
  tab.click(role(:button, "Album"))
  counts = tab.texts(css("#{shelf} small"))
  tab.press("escape")
  counts.map(
    count => count.replace(",", "").replace(" cubes", "").to_int() else panic("not a count")
  )
}

// The first card's place is 1. A click that came any sooner could be the rest of a double click.
pub fn open_from(tab: BrowserTab, shelf: Str, place: Int) {
  tab.click(role(:button, "Album"))
  tab.click(css("#{shelf} li:nth-child({place}) .open"))
  wait(1s)
}

pub fn remove_at(tab: BrowserTab, place: Int) {
  tab.click(role(:button, "Album"))
  tab.click(css("#album li:nth-child({place}) .remove"))
  tab.press("escape")
}

test "a kept heart outlasts a reload, opens at rest, and isn't changed by playing on" {
  set_time_limit(5m)
  viewer = Viewer.of_heart()
  tab = viewer.tab
  tab.click("Keep")
  expect tab.is_visible("Kept. It's first in your album.")
  tab.reload()
  tab.set_gpu_drawing(false)
  expect viewer.shows("Hexagon", 23_328)
    and ["Boil", "Cubes", "Harbor"].all(name => is_on(tab, name))
  expect cubes_in(tab, "album") == [899]

  wait(200ms)
  open_from(tab, "album", 1)
  expect rests_at(tab, heart())
  tab.click("Star")
  viewer.look()
  expect viewer.is_told_of_pin() and viewer.is_marked(8, 8, 1)
  wait(45s)
  expect rests_at(tab, heart())

  tab.click("Unpin 1")
  tab.click("Boil")
  wait(5s)
  open_from(tab, "album", 1)
  expect rests_at(tab, heart()) and tab.is_visible("Unpin 1")
}

test "opening ends the tour, a shape that's on its way, a stream and a shake" {
  set_time_limit(5m)
  viewer = Viewer.still(36)
  tab = viewer.tab
  viewer.reach("Trefoil")
  tab.click("Keep")
  for (step, time) in [("Tour", 1s), ("Star", 300ms), ("g", 500ms), ("Shake", 500ms)] {
    if step == "g" { tab.press(step) } else { tab.click(step) }
    wait(time)
    expect pattern_in(tab) != plain(:trefoil, 36)
    open_from(tab, "album", 1)
    wait(10s)
    expect rests_at(tab, plain(:trefoil, 36)) and viewer.shows("Trefoil", 20_421)
  }
}

// A tab whose album has 24 hexagons, and whose pavement has another, of 1,056 cubes.
pub fn tab_with_full_album() -> BrowserTab {
  tab = still_without_gpu(12)
  for _ in 0..24 {
    tab.press("k")
    tab.press("up")
  }

  tab
}

test "a full album refuses a new pattern, and moves one that it has to the front" {
  set_time_limit(2m)
  tab = tab_with_full_album()
  all = List.filled_by(24, k => 1048 - 8 * k)
  expect cubes_in(tab, "album") == all
  tab.click("Keep")
  expect tab.has_text(css(".toasts"), "Your album is full") and cubes_in(tab, "album") == all

  open_from(tab, "album", 24)
  tab.click("Keep")
  expect tab.is_visible("Kept already. It's now first in your album.")
  expect cubes_in(tab, "album") == [864] + all[..23]
}

test "two tabs share the album, and a full storage or a spoiled entry costs it nothing else" {
  hexagon = plain(:hexagon, 24)
  (one, other) = (open_tab("/#{heart_code}"), open_tab("/#{hexagon.code()}"))
  one.click("Keep")
  one.click("Album")
  other.click("Keep")
  expect one.texts(css("#album .open span, #album small"))
    == ["Side 24", "6,912 cubes", "Side 12", "899 cubes"]
  expect cubes_in(other, "album") == [6912, 899]

  other.set_storage_full(true)
  other.press("up")
  other.click("Keep")
  expect other.is_visible("This browser wouldn't store the pattern, so it wasn't kept.")
  expect cubes_in(other, "album") == [6912, 899]
  other.reload()
  expect cubes_in(other, "album") == [6912, 899]

  other.set_storage_full(false)
  for rank in ["", "\{oops", "-1", "9223372036854775807"] {
    other.store(:unsent, "album/{heart_code}", rank)
    expect cubes_in(other, "album") == [6912, 899]
  }

  other.store(:unsent, "album/{heart_code}", none)
  for code in [heart_code.replace("A", "B"), code_without_stairs()] {
    other.store(:unsent, "album/{code}", "7")
  }

  other.reload()
  expect cubes_in(other, "album") == [6912]
  open_from(other, "album", 1)
  expect rests_at(other, hexagon)
}

test "a tab that missed another's write neither loses it nor overfills the album" {
  set_time_limit(2m)
  tab = tab_with_full_album()
  remove_at(tab, 1)
  tab.store(:unsent, "album/{heart_code}", "30", is_heard: false)
  tab.click("Keep")
  expect cubes_in(tab, "album") == [899] + List.filled_by(23, k => 1040 - 8 * k)
}

test "only the last removal can be put back, and only for ten seconds" {
  tab = still_without_gpu(12)
  tab.resize(1000, 700)
  for key in ["k", "up", "k"] { tab.press(key) }
  expect cubes_in(tab, "album") == [872, 864]
  for _ in 0..2 {
    remove_at(tab, 1)
    wait(1s)
  }

  expect tab.count(role(:button, "Put it back")) == 1
  tab.click("Put it back")
  expect cubes_in(tab, "album") == [864]

  remove_at(tab, 1)
  tab.hover(css("canvas"))
  wait(9s)
  expect tab.is_visible("Put it back")
  wait(2s)
  expect not tab.is_visible("Put it back")
  expect cubes_in(tab, "album").is_empty() and cubes_in(tab, "recent").is_empty()
}

test "a full storage leaves a pattern that's kept again where it was" {
  tab = still_without_gpu(12)
  for key in ["k", "up", "k"] { tab.press(key) }
  open_from(tab, "album", 2)
  tab.set_storage_full(true)
  tab.click("Keep")
  expect tab.is_visible("Kept already, but this browser wouldn't move it to the front.")
  expect figure(tab, "cubes") == 864 and cubes_in(tab, "album") == [872, 864]
}

test "the keys alone open a pattern, remove it and put it back" {
  tab = open_tab("/#{heart_code}")
  for key in ["k", "up"] { tab.press(key) }
  tab.press_in("Album", "enter")
  for key in ["tab", "enter"] { tab.press(key) }
  wait(500ms)
  expect rests_at(tab, heart())

  tab.press_in("Album", "enter")
  for key in ["tab", "tab", "enter"] { tab.press(key) }
  expect tab.has_text(css("#album"), "Nothing is kept yet.") and tab.stored_keys(:unsent).is_empty()
  tab.press_in("Put it back", "enter")
  expect tab.texts(css("#album small")) == ["899 cubes"]
}

test "whatever two tabs keep and remove, both show the same plain list" {
  set_time_limit(5m)
  tabs = [open_tab("/"), open_tab("/")]
  var model = List<Pattern>(), dice = Dice(u32(each(0..3)))
  for _ in 0..60 {
    tab = tabs[dice.below(2)]
    match dice.below(4) {
      0 => tab.reload()
      1 if not model.is_empty() => {
        at = dice.below(model.size)
        remove_at(tab, at + 1)
        _ = model.remove(at)
      }
      else => {
        pattern = scrambled(3 + dice.below(6), 1)
        tab.visit("/#{pattern.code()}")
        tab.click("Keep")
        model = [pattern] + model.filter(other => other != pattern)
      }
    }

    for shown in tabs {
      expect cubes_in(shown, "album") == model.map(kept => kept.pile.cubes)
    }
  }
}

// The fourth card lies over the pavement, which a second click could pour a cube on.
test "a double click opens a pattern exactly, and removes only one" {
  set_time_limit(5m)
  tab = tab_with_full_album()
  tab.click("Album")
  (card, bin) = (css("#album li:nth-child(4) .open"), css("#album li:nth-child(4) .remove"))
  expect tab.bounding_box(card).x > tab.bounding_box(css(".stage")).x
  tab.double_click(card)
  wait(1s)
  expect figure(tab, "cubes") == 1024

  tab.click("Album")
  tab.double_click(bin)
  expect tab.count(css("#album li")) == 23
}

test "the largest pattern, with 1,152 pins, is kept and sent in mid-boil" {
  set_time_limit(5m)
  viewer = Viewer.still(48)
  tab = viewer.tab
  viewer.reach("Pinwheel")
  tab.click("Boil")
  wait(5s)
  var pinned = pattern_in(tab)
  for x in 0..48 {
    for y in 0..48 { pinned.pile.set_pin(Stack { x, y }, (x + y) % 2 == 0) }
  }

  tab.visit("/#{pinned.code()}")
  tab.click("Boil")
  wait(300ms)
  tab.click("Keep")
  (link, taken, moves) = (link_from(tab), pattern_in(tab), figure(tab, "moves"))
  wait(200ms)
  expect is_on(tab, "Boil") and figure(tab, "moves") > moves and pattern_in(tab) != taken

  friend = open_tab(link, browser: "friend")
  expect rests_at(friend, taken) and friend.is_visible("Unpin 1152")
  expect cubes_in(friend, "album").is_empty() and cubes_in(tab, "album") == [55_296]
  open_from(tab, "album", 1)
  expect rests_at(tab, taken)
}

test "Keep, Copy link and Save drawing stop neither a shape that's on its way nor the tour" {
  set_time_limit(5m)
  viewer = Viewer.still(12)
  (tab, start) = (viewer.tab, each("Heart", "Tour"))
  tab.click(start)
  wait(500ms)
  partway = pattern_in(tab)
  expect 0 < partway.pile.outline.bite(:top).before < 6
  for button in ["Keep", "Save drawing"] { tab.click(button) }
  wait(2s)
  expect is_on(tab, "Heart") and tab.is_checked("Tour") == (start == "Tour")
  open_from(tab, "album", 1)
  expect rests_at(tab, partway)
}
