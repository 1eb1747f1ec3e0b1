// Some outlines that give the boundary a handsome shape.
import ./outline { Corner, Outline, Side }
import ./rim { polygon_of }

// Each has the same bite, in twelfths of a side, out of some of its corners.
pub table Shape | label: Str  | before: Int | after: Int {
  hexagon       | "Hexagon"   | 0           | 0
  heart         | "Heart"     | 6           | 6
  butterfly     | "Butterfly" | 6           | 6
  trefoil       | "Trefoil"   | 6           | 6
  star          | "Star"      | 4           | 4
  pinwheel      | "Pinwheel"  | 6           | 3
}

table is_bitten(shape: Shape, corner: Corner) -> Bool {
  :heart             | :top                                   => true
  :butterfly         | :top or :bottom                        => true
  :trefoil           | :upper_left or :upper_right or :bottom => true
  :star or :pinwheel | _                                      => true
  _                  | _                                      => false
}

pub fn Shape.outline(self, side: Side) -> Outline {
  claim result.side == side

  var outline = Outline.hexagon(side)
  for corner in Corner.all {
    if is_bitten(self, corner) {
      outline = outline.with_bite(corner, side * @before / 12, side * @after / 12)
    }
  }

  outline
}

// The points of a polygon for the shape's button, which reach 12 from the origin.
pub fn Shape.icon(self) -> Text {
  polygon_of(@outline(12))
    .map(point => "{F64(point.x).to_fixed(1)},{F64(point.y).to_fixed(1)}")
    .join(" ")
}
