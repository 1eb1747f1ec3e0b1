import ./plane { place_of, span }
import ./tiling { reach }

// A boundary that's a circle.
fn circle(radius: F32, center: Vec2 = Vec2.zero()) -> Grid<Climate> {
  var climates = Grid.filled(span, span, Climate {})
  climates.update((x, y, edit climate) => {
    distance = (place_of(vec2(F32(x - reach), F32(y - reach))) - center).length()
    climate = Climate { warmth: (radius - distance) * 0.1, slope: 0.1 }
  })

  climates
}

fn Rings.ink_at(self, radius: F32) -> F32 { with_rings(shading.black, @ink, vec2(radius, 0), 36).b }

test "a ring stays, a little fainter, after the boundary has moved on" {
  set_time_limit(5m)
  var rings = Rings()
  rings.add(circle(30), 36)
  rings.add(circle(20), 36)
  expect rings.ink_at(20) > rings.ink_at(30) > 0.3
  expect rings.ink_at(25) == 0
}

test "a ring is left where the boundary was, and not at its mirror image" {
  set_time_limit(5m)
  var rings = Rings()
  rings.add(circle(10, center: vec2(15, -6)), 36)
  places = [vec2(25, -6), vec2(-25, -6), vec2(25, 6), vec2(-6, 25)]
  expect places.map(place => with_rings(shading.black, rings.ink, place, 36).b > 0.3)
    == [true, false, false, false]
}

test "a ring can still be seen three minutes later" {
  var ink: F32 = 1
  for _ in 0..72 { ink = faded(ink) }
  expect 0.08 < ink < 0.2
}
