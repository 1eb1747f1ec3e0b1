import test_tabs { css, open_tab, wait }
import ./album { cubes_in }
import ./pattern { code_without_stairs, heart, heart_code, plain, scrambled }
import ./viewer { Viewer, figure, is_on, link_from, pattern_in, rests_at }

with test_tabs

const refusal = "That link doesn't hold a pattern."

test "the heart's link opens it in another browser, where its pin holds" {
  set_time_limit(5m)
  link = link_from(Viewer.of_heart().tab)
  expect link == "/#{heart_code}"

  friend = Viewer(link, side: 12, browser: "friend")
  expect friend.shows("Heart", 899) and rests_at(friend.tab, heart())
  expect is_on(friend.tab, "Ribbons") and is_on(friend.tab, "Dusk")
  friend.tab.click("Star")
  friend.look()
  expect friend.is_told_of_pin() and friend.is_marked(8, 8, 1)
}

fn bad_codes() -> List<Text> {
  [
    heart_code.first_bytes(heart_code.size - 1),
    heart_code.replace("AQwC", "AQwB"),
    code_without_stairs(),
    "%E2%",
    "A".repeat(100_000),
  ]
}

test "a new tab refuses a bad link, and boils the usual hexagon" {
  tab = open_tab("/#{bad_codes()[each(0..5)]}")
  expect tab.is_visible(refusal) and is_on(tab, "Boil") and figure(tab, "cubes") == 23_328
}

// The Scoop tool would be forgotten if the page were loaded again.
test "over a page that's open, a bad link changes nothing, and a good one opens each time" {
  tab = open_tab("/")
  tab.click("Scoop")
  for code in bad_codes() {
    tab.click("Simmer")
    tab.press("up")
    before = pattern_in(tab)
    tab.visit("/#{code}")
    expect tab.is_visible(refusal) and pattern_in(tab) == before and is_on(tab, "Simmer")

    wait(6s)
    tab.visit("/#{heart_code}")
    expect not tab.is_visible(refusal) and rests_at(tab, heart()) and is_on(tab, "Scoop")
  }
}

test "a link leaves out the address's query, however long that is" {
  tab = open_tab("/?from={"x".repeat(2000)}#{heart_code}")
  expect link_from(tab) == "/#{heart_code}"
}

test "a link that's pasted after arriving with a query leaves the work in Recent" {
  tab = open_tab("/?from=mail")
  for button in ["Still", "Start over with a side of 12"] { tab.click(button) }
  for _ in 0..2 { tab.press("up") }
  tab.click("Start over with a side of 12")
  link = link_from(tab)
  tab.press("up")
  tab.visit(link)
  expect rests_at(tab, plain(:hexagon, 12)) and cubes_in(tab, "recent") == [872, 880, 23_328]

  tab.reload()
  expect figure(tab, "cubes") == 23_328 and cubes_in(tab, "recent").is_empty()
}

test "a link that has gained a query opens, and then so does the link without it" {
  hexagon = plain(:hexagon, 12)
  tab = open_tab("/?from={each("mail", `a\b`)}#{hexagon.code()}")
  expect rests_at(tab, hexagon) and not tab.address().has('#')
  link = link_from(tab)
  tab.press("up")
  tab.visit(link)
  expect rests_at(tab, hexagon) and cubes_in(tab, "recent") == [872]
}

// A browser loads the page afresh unless the link differs from its address only after the #.
test "however the page was reached, pasting its own link keeps the work, time after time" {
  set_time_limit(5m)
  path = each("/", "/index.html")
  query = each("", "?", "?a=1&b=%2F&a=", `?//a\b?`, "?%E2%", "?{"x".repeat(2000)}")
  tab = open_tab(path + query + each("", "#", "#nonsense", "#{heart_code}"))
  for button in ["Start over with a side of 12", "Copy link"] { tab.click(button) }
  link = (tab.copied() else "").cut_text("//").1 else panic("no link was copied")
  var recent = cubes_in(tab, "recent")
  for (key, cubes) in [("up", 872), ("down", 856)] {
    tab.press(key)
    tab.visit("/" + (link.cut('/').1 else panic("the link has no path")))
    recent.insert(0, cubes)
    expect figure(tab, "cubes") == 864 and cubes_in(tab, "recent") == recent
  }
}

test "a pattern with a side that the page doesn't offer can be drawn and played with" {
  set_time_limit(5m)
  pattern = scrambled(each(1, 47), 5)
  viewer = Viewer("/#{pattern.code()}")
  expect rests_at(viewer.tab, pattern)
  for key in ["up", "x", "o", "s", "t"] { viewer.tab.press(key) }
  viewer.look()
  expect viewer.tab.count(css(".caption")) == 1
}

pub data LockedClipboard {}

pub LockedClipboard is Copier {
  fn write(self, _text: Str) -> Copier.write { :refused }
}

test "a link that the browser won't copy is shown" with Copier = LockedClipboard {} {
  tab = open_tab("/#{heart_code}")
  tab.click("Copy link")
  expect tab.value("Link").ends_with("/#{heart_code}") and tab.is_focused("Link")
  tab.click("Close")
  expect tab.count(css("dialog")) == 0
}
