import test_tabs { css, wait }
import ./outline { Outline, Stack }
import ./viewer { Viewer }
import ./world { pin }

// The outline and the cubes at the end of each stop, once round.
fn go_round(edit world: World) -> List<(Outline, Int)> {
  var tour = Tour(), ends = List<(Outline, Int)>()
  for _ in 0..4000 {
    stop = tour.stop
    tour.advance(edit world, 0.1)
    if tour.stop != stop { ends.push((world.pile.outline, world.pile.cubes)) }
    if ends.size == Stop.all.size { break }
  }

  expect tour.stop == :heart
  ends
}

test "the tour reaches the shape and the level of each stop" {
  var world = World(Outline.hexagon(12), :boil, 1)
  expect go_round(edit world)
    == Stop.all.map(stop => (stop.shape.outline(12), 1728 * stop.percent / 100))
}

test "pins can hold the tour back, but can't stall it" {
  var world = World(Outline.hexagon(12), :boil, 1)
  for k in 0..12 { world.set_pin_near(direction(F32(k)) * 5, true) }
  expect go_round(edit world).size == Stop.all.size
}

// One pin keeps out the heart's bite, and a pin in every stack keeps out its cubes too. Most frames
// are too short for a whole step or cube, and the tour has to rest in those as well.
test "a stop that pins refuse takes no longer than any other, at any frame rate" {
  (frames_per_second, is_all_pinned) = (each(20, 60, 144), each(false, true))
  var world = World(Outline.hexagon(12), :boil, 1), tour = Tour(), frames = 0
  pin(edit world, Stack { x: 5, y: 5 })
  if is_all_pinned {
    for at in 0..144 { pin(edit world, Stack { x: at / 12, y: at % 12 }) }
  }

  while tour.stop == :heart {
    tour.advance(edit world, 1 / F32(frames_per_second))
    frames += 1
  }

  expect world.pile.outline != Shape.heart.outline(12)
  expect world.pile.cubes == if is_all_pinned { 864 } else { 933 }
  expect 22 <= frames / frames_per_second < 27
}

test "the tour has a caption, and a touch ends it" with test_tabs {
  set_time_limit(5m)
  viewer = Viewer.unshuffled()
  viewer.tab.click("Tour")
  wait(6s)
  expect viewer.tab.texts(css(".caption")) == ["One bite bends the circle into a heart."]
  expect viewer.figure("cubes") == 933 and viewer.figure("moves") > 0

  viewer.hold_at(3.0, 0.0, 0.0, 0s)
  expect not viewer.tab.is_checked("Tour") and viewer.tab.count(css(".caption")) == 0
}

// Each of these is a way to change the pavement. Unpin is left out, as it takes a press first.
type Touch = nothing | press | button(Str) | key(Str)

test "the tour starts by itself if the pavement is left alone, and not otherwise" with test_tabs {
  set_time_limit(5m)
  viewer = Viewer.small()
  touch = each(Touch.nothing, :press, :button("Shake"), :button("Heart"), :key("p"), :key("up"))
  match touch {
    :nothing => {}
    :press => viewer.hold_at(3.0, 0.0, 0.0, 0s)
    :button(label) => viewer.tab.click(label)
    :key(key) => viewer.tab.press(key)
  }

  wait(39s)
  expect not viewer.tab.is_checked("Tour")
  wait(2s)
  expect viewer.tab.is_checked("Tour") == (touch == :nothing)
}

test "a pavement that's started over has its own forty seconds before the tour" with test_tabs {
  set_time_limit(5m)
  viewer = Viewer.small()
  wait(5s)
  viewer.tab.click("Start over with a side of 12")
  wait(39s)
  expect not viewer.tab.is_checked("Tour")
  wait(2s)
  expect viewer.tab.is_checked("Tour")
}

test "the tour begins at the first stop that the pins allow" with test_tabs {
  set_time_limit(5m)
  viewer = Viewer.fresh(12, pins: [(5, 5)])
  viewer.tab.click("Tour")
  expect viewer.tab.texts(css(".caption")) == ["Three bites leave three lobes."]
  wait(6s)
  expect viewer.shows("Trefoil", 691) and not viewer.is_told_of_pin()
}
