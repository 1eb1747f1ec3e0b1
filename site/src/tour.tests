import test_tabs { css, wait }
import ./outline { Outline, Stack }
import ./viewer { Viewer, figure, is_on }
import ./world { pin }

// Each stop whose caption shows, with the outline and the cubes at its end, once round.
fn go_round(edit world: World) -> List<(Stop, Outline, Int)> {
  var tour = Tour(world.pile), ends = List<(Stop, Outline, Int)>()
  first = tour.stop
  for _ in 0..4000 {
    stop = tour.stop
    tour.advance(edit world, 0.1)
    if tour.stop == stop { continue }
    ends.push((stop, world.pile.outline, world.pile.cubes))
    if tour.stop == first { return ends }
  }

  panic("the tour has stalled")
}

test "the tour reaches the shape and the level of each stop" {
  var world = World(Outline.hexagon(12), :boil, 1)
  expect go_round(edit world)
    == Stop.all.map(stop => (stop, stop.shape.outline(12), 1728 * stop.percent / 100))
}

test "pins can hold the tour back, but can't stall it" {
  var world = World(Outline.hexagon(12), :boil, 1)
  for k in 0..12 { world.set_pin_near(direction(F32(k)) * 5, true) }
  allowed = Stop.all.filter(stop => world.pile.can_reshape(stop.shape.outline(12)))
  expect go_round(edit world).map(end => end.0) == allowed
}

test "the tour passes over the stops whose shapes a pin refuses" {
  var world = World(Outline.hexagon(12), :boil, 1)
  pin(edit world, Stack { x: 5, y: 5 })
  ends = go_round(edit world)
  expect ends[0] == (:trefoil, Shape.trefoil.outline(12), 691)
  expect ends.map(end => end.0) == [:trefoil, :low, :star, :high, :pinwheel, :circle]
}

test "the tour leaves a stop at once if a new pin refuses its shape" {
  var world = World(Outline.hexagon(12), :still, 1), tour = Tour(world.pile)
  tour.advance(edit world, 0.5)
  pin(edit world, Stack { x: 5, y: 5 })
  before = copy world.pile
  tour.advance(edit world, 0.5)
  expect tour.stop == :trefoil and world.pile == before
}

// One pin keeps out the heart, and a pin in every stack keeps out all the bites and the cubes. Most
// frames are too short for a whole step or cube, and the tour has to rest in those as well.
test "a stop whose cubes the pins refuse takes no longer than any other, at any frame rate" {
  (frames_per_second, is_all_pinned) = (each(20, 60, 144), each(false, true))
  var world = World(Outline.hexagon(12), :boil, 1)
  pin(edit world, Stack { x: 5, y: 5 })
  if is_all_pinned {
    for at in 0..144 { pin(edit world, Stack { x: at / 12, y: at % 12 }) }
  }

  var tour = Tour(world.pile), frames = 0
  while tour.stop == if is_all_pinned { :low } else { :trefoil } {
    tour.advance(edit world, 1 / F32(frames_per_second))
    frames += 1
  }

  expect world.pile.outline == (if is_all_pinned { Shape.hexagon } else { :trefoil }).outline(12)
  expect world.pile.cubes == if is_all_pinned { 864 } else { 691 }
  expect 22 <= frames / frames_per_second < 27
}

test "the tour has a caption, and a touch ends it" with test_tabs {
  set_time_limit(5m)
  viewer = Viewer.still(12)
  viewer.tab.click("Tour")
  wait(6s)
  expect viewer.tab.texts(css(".caption")) == ["One bite bends the circle into a heart."]
  expect figure(viewer.tab, "cubes") == 933 and figure(viewer.tab, "moves") > 0

  viewer.hold_at(3.0, 0.0, 0.0, 0s)
  expect not viewer.tab.is_checked("Tour") and viewer.tab.count(css(".caption")) == 0
}

// Each of these is a way to change the pavement. Unpin is left out, as it takes a press first.
type Touch = nothing | press | button(Str) | key(Str)

test "the tour starts by itself if the pavement is left alone, and not otherwise" with test_tabs {
  set_time_limit(5m)
  viewer = Viewer.boiling(12)
  touch = each(Touch.nothing, :press, :button("Shake"), :button("Heart"), :key("p"), :key("up"))
  match touch {
    :nothing => {}
    :press => viewer.hold_at(3.0, 0.0, 0.0, 0s)
    :button(label) => viewer.tab.click(label)
    :key(key) => viewer.tab.press(key)
  }

  wait(39s)
  expect not viewer.tab.is_checked("Tour")
  wait(2s)
  expect viewer.tab.is_checked("Tour") == (touch == :nothing)
}

test "a pavement that's started over has its own forty seconds before the tour" with test_tabs {
  set_time_limit(5m)
  viewer = Viewer.boiling(12)
  wait(5s)
  viewer.tab.click("Start over with a side of 12")
  wait(39s)
  expect not viewer.tab.is_checked("Tour")
  wait(2s)
  expect viewer.tab.is_checked("Tour")
}

test "someone who asks for less motion gets no tour until they switch it on" with test_tabs {
  set_time_limit(5m)
  tab = Viewer(wants_less_motion: true).tab
  tab.click("Start over with a side of 12")
  wait(45s)
  expect is_on(tab, "Drip") and figure(tab, "cubes") == 864 and not tab.is_checked("Tour")
  tab.click("Tour")
  expect is_on(tab, "Boil") and tab.is_checked("Tour")
}

test "the tour begins at the first stop that the pins allow" with test_tabs {
  set_time_limit(5m)
  viewer = Viewer.still(12, pins: [(5, 5)])
  viewer.tab.click("Tour")
  expect viewer.tab.texts(css(".caption")) == ["Three bites leave three lobes."]
  wait(6s)
  expect viewer.shows("Trefoil", 691) and not viewer.is_told_of_pin()
}

test "choosing a shape that's refused ends the tour, but not the shape that it had begun"
    with test_tabs {
  set_time_limit(5m)
  viewer = Viewer.still(12, pins: [(5, 5)])
  viewer.tab.click("Tour")
  wait(500ms)
  viewer.tab.click("Heart")
  wait(1500ms)
  expect viewer.is_told_of_pin() and not viewer.tab.is_checked("Tour")
  expect is_on(viewer.tab, "Trefoil")
}
