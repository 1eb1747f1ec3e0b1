import test_tabs { css, open_tab, wait }
import ./album { cubes_in, open_from, remove_at, tab_with_full_album }
import ./outline { Stack }
import ./pattern { heart, heart_code, plain }
import ./viewer { Viewer, figure, pattern_in, rests_at, still_without_gpu }

with test_tabs

// The hexagon of 23,328 cubes is there so that the work isn't all that Recent has.
test "an opening passes over any pins, and browsing the album doesn't push the work out" {
  set_time_limit(20m)
  viewer = Viewer.of_heart()
  (tab, middle) = (viewer.tab, Stack { x: 5, y: 5 })
  tab.click("Keep")
  for side in [36, 12] { tab.click("Start over with a side of {side}") }
  tab.click("Pin")
  viewer.hold_at(5.5, 5.5, 7.0, 0s)
  work = pattern_in(tab)
  expect work.pile.height(middle) == 7 and work.pile.is_pinned(middle)
  expect heart().pile.height(middle) == 12
  for _ in 0..8 {
    open_from(tab, "album", 1)
    expect rests_at(tab, heart()) and not viewer.is_told_of_pin()
    expect cubes_in(tab, "recent") == [864, 23_328]
  }

  open_from(tab, "recent", 1)
  expect rests_at(tab, work) and tab.is_visible("Unpin 1")
  expect cubes_in(tab, "recent") == [864, 23_328]
}

test "a pattern that a full album refused comes back from Recent, and is kept once there's room" {
  set_time_limit(2m)
  tab = tab_with_full_album()
  tab.click("Keep")
  open_from(tab, "album", 24)
  tab.click("Keep")
  remove_at(tab, 24)
  open_from(tab, "recent", 1)
  tab.click("Keep")
  expect cubes_in(tab, "album") == [1056, 864] + List.filled_by(22, k => 1048 - 8 * k)
}

test "Recent has the last six that were replaced, each once, until a reload" {
  tab = open_tab("/")
  for side in [2, 4, 6, 8, 10, 12, 6] { tab.visit("/#{plain(:hexagon, side).code()}") }
  tab.click("Start over with a side of 24")
  expect cubes_in(tab, "recent") == [108, 864, 500, 256, 32, 4]
  open_from(tab, "recent", 6)
  expect rests_at(tab, plain(:hexagon, 2))
  expect cubes_in(tab, "recent") == [6912, 108, 864, 500, 256, 32]
  tab.reload()
  expect cubes_in(tab, "recent").is_empty()
}

test "a link that's pasted replaces work, but one that the page starts with replaces nothing" {
  tab = open_tab("/#{heart_code}")
  expect cubes_in(tab, "recent").is_empty()
  tab.press("up")
  tab.click("Album")
  tab.visit("/#{heart_code}")
  wait(500ms)
  expect cubes_in(tab, "recent") == [907] and cubes_in(tab, "album").is_empty()
}

test "a kept pattern in other colors is another pattern" {
  tab = open_tab("/#{heart_code}")
  for key in ["k", "c"] { tab.press(key) }
  open_from(tab, "album", 1)
  open_from(tab, "recent", 1)
  expect rests_at(tab, Pattern { ..heart(), theme: :harbor })
}

test "a pattern that's put back in an album which has filled up goes first in Recent" {
  set_time_limit(2m)
  tab = tab_with_full_album()
  remove_at(tab, 24)
  for button in ["Keep", "Put it back"] { tab.click(button) }
  expect cubes_in(tab, "recent") == [864]
  expect tab.is_visible("Your album is full, so this is first in Recent instead.")
  expect cubes_in(tab, "album") == List.filled_by(24, k => 1056 - 8 * k)
  expect figure(tab, "cubes") == 1056
  open_from(tab, "recent", 1)
  expect rests_at(tab, plain(:hexagon, 12))
}

test "a pattern that's put back goes to Recent only if the browser won't store it" {
  (tab, is_full) = (still_without_gpu(12), each(true, false))
  for key in ["k", "up"] { tab.press(key) }
  remove_at(tab, 1)
  tab.set_storage_full(is_full)
  tab.click("Put it back")
  expect cubes_in(tab, if is_full { "recent" } else { "album" }) == [864]
  expect cubes_in(tab, if is_full { "album" } else { "recent" }).is_empty()
  expect tab.is_visible("This browser wouldn't store the pattern, so it's first in Recent instead.")
    == is_full
}

test "whatever has happened since a removal, putting back leaves the pattern first on a shelf" {
  set_time_limit(5m)
  (is_kept_again, is_album_full, is_storage_full) =
    (each(false, true), each(false, true), each(false, true))
  tab = open_tab("/#{heart_code}")
  tab.press("k")
  remove_at(tab, 1)
  if is_kept_again { tab.press("k") }
  tab.press("up")
  if is_album_full {
    for side in 1..=24 {
      tab.store(:unsent, "album/{plain(:hexagon, side).code()}", "0")
    }
  }

  tab.set_storage_full(is_storage_full)
  (album, pavement) = (cubes_in(tab, "album"), pattern_in(tab))
  tab.click("Put it back")
  is_kept = is_kept_again or not (is_album_full or is_storage_full)
  expect tab.has_text(css(".toasts"), "Recent") == not is_kept and pattern_in(tab) == pavement
  expect cubes_in(tab, "album") == if is_kept and not is_kept_again { [899] + album } else { album }
  expect cubes_in(tab, "recent") == if is_kept { [] } else { [899] }
}
