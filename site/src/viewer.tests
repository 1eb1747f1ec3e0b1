// Helpers for tests that look at the page. They work out where things should be for themselves, and
// don't ask the code that draws them.
import test_tabs { BrowserTab, TestColor, css, open_blank_tab, open_tab, wait }
import ./outline { Side }
import ./pattern { Pattern, plain }

// A tab, and the side of the pavement that it shows.
pub data Viewer { tab: BrowserTab, side: Int = 36 }

// The GPU is drawn in software, so it only draws when a test looks.
pub fn Viewer.new(
  address: Str = "/",
  side: Int = 36,
  browser: Str = "tab",
  wants_less_motion: Bool = false,
) -> Viewer {
  tab = open_blank_tab(browser)
  if wants_less_motion { tab.set_reduced_motion(true) }
  tab.add_gpu()
  tab.resize(1000, 700)
  tab.set_frame_rate(20)
  tab.visit(address)
  tab.set_gpu_drawing(false)
  Viewer { tab, side }
}

// A hexagon that has just been started over, so it's at Boil and the tour is waiting to begin. A
// side of 12 has big tiles, and is quick to shuffle.
pub fn Viewer.boiling(side: Side) -> Viewer {
  viewer = Viewer(side: side)
  viewer.tab.click("Start over with a side of {side}")
  viewer
}

// A hexagon at Still that has never been shuffled, with these stacks pinned and Pour in hand. No
// tour is waiting, and Recent is empty.
pub fn Viewer.still(side: Side, pins: [(Int, Int)] = []) -> Viewer {
  viewer = Viewer(link_to_hexagon(side), side: side)
  if pins.is_empty() { return viewer }

  viewer.tab.click("Pin")
  for (x, y) in pins {
    height = (side * 3 / 2 - 1 - x - y).clamp(0, side)
    viewer.hold_at(F64(x) + 0.5, F64(y) + 0.5, F64(height), 0s)
  }

  viewer.tab.click("Pour")
  viewer
}

// The same hexagon for a test that needs no picture. It has no frames, so it's much quicker.
pub fn still_without_gpu(side: Side) -> BrowserTab { open_tab(link_to_hexagon(side)) }

fn link_to_hexagon(side: Side) -> Text { "/#{plain(:hexagon, side).code()}" }

// A heart with a side of 12 and a pin on (8, 8), as Ribbons in Dusk.
pub fn Viewer.of_heart() -> Viewer {
  viewer = Viewer.still(12, pins: [(8, 8)])
  viewer.reach("Heart")
  viewer.tab.click("Ribbons")
  viewer.tab.click("Dusk")
  viewer
}

pub fn Viewer.reach(self, shape: Str) {
  @tab.click(shape)
  wait(1200ms)
}

// The address that Copy link gives, without the site's name.
pub fn link_from(tab: BrowserTab) -> Text {
  tab.click("Copy link")
  link = tab.copied() else ""
  expect link.starts_with("http") and link.size <= 2000
  "/#" + (link.cut_text("/#").1 else panic("the link has no pattern"))
}

// All of the pattern that's on the pavement, every height and pin included.
pub fn pattern_in(tab: BrowserTab) -> Pattern {
  Pattern.read(link_from(tab).replace("/#", "")) else panic("the link can't be read")
}

pub fn is_on(tab: BrowserTab, button: Str) -> Bool {
  pressed = tab.attribute(button, "aria-pressed")
  expect pressed == "true" or pressed == "false"
  pressed == "true"
}

// The panel's count of "cubes", "moves" or "frozen", which has to be written with its commas.
pub fn figure(tab: BrowserTab, name: Str) -> Int {
  shown = tab.texts(css("#{name}"))
  number = shown.join("").replace(",", "").replace("%", "").to_int() else panic("not a number")
  expect shown == [number.with_commas() + if name == "frozen" { "%" } else { "" }]
  number
}

// Whether the page is as a pattern that's opened leaves it.
pub fn rests_at(tab: BrowserTab, pattern: Pattern) -> Bool {
  pattern_in(tab) == pattern
    and is_on(tab, "Still")
    and figure(tab, "moves") == 0
    and tab.count(css(".caption")) == 0
}

pub fn Viewer.shows(self, shape: Str, cubes: Int) -> Bool {
  is_on(@tab, shape) and figure(@tab, "cubes") == cubes
}

pub fn messages_in(tab: BrowserTab) -> List<Text> { tab.texts(css(".toast > span")) }

pub fn Viewer.is_told_of_pin(self) -> Bool {
  @tab.screen().contains("A pinned stack is in the way.")
}

// Stops the shuffling, and looks once the picture has caught up.
pub fn Viewer.settle(self) {
  @tab.click("Still")
  wait(1600ms)
  @look()
}

pub fn Viewer.look(self) {
  @tab.set_gpu_drawing(true)
  wait(100ms)
  @tab.set_gpu_drawing(false)
}

// The pixel that shows the point (x, y, z) of the room.
pub fn Viewer.pixel_of(self, x: F64, y: F64, z: F64) -> (F64, F64) {
  box = @tab.bounding_box(css("canvas"))
  edge = box.height / 2.2 / F64(@side)
  (box.width / 2.0 + (x - y) * 0.866 * edge, box.height / 2.0 + ((x + y) / 2.0 - z) * edge)
}

pub fn Viewer.point_at(self, x: F64, y: F64, z: F64) {
  (across, down) = @pixel_of(x, y, z)
  @tab.point_at(css("canvas"), across, down)
}

pub fn Viewer.hold_at(self, x: F64, y: F64, z: F64, time: Duration) {
  @point_at(x, y, z)
  @tab.pointer_down()
  wait(time)
  @tab.pointer_up()
}

pub fn Viewer.drag(self, from: (F64, F64, F64), to: (F64, F64, F64)) {
  @point_at(from.0, from.1, from.2)
  @tab.pointer_down()
  @point_at(to.0, to.1, to.2)
  @tab.pointer_up()
}

pub fn Viewer.color_at(self, x: F64, y: F64, z: F64) -> TestColor {
  (across, down) = @pixel_of(x, y, z)
  @tab.color_at(css("canvas"), across, down)
}

pub type Hue = dark | white | gold | red | blue

pub fn hue_of(color: TestColor) -> Hue {
  if max(color.r, max(color.g, color.b)) < 95 { return :dark }
  if min(color.r, min(color.g, color.b)) > 215 { return :white }
  if color.b > color.r { return :blue }
  if color.g * 100 > color.r * 60 { :gold } else { :red }
}

pub fn Viewer.hue_at(self, x: F64, y: F64, z: F64) -> Hue { hue_of(@color_at(x, y, z)) }

// The hue of the pearl of a pin that stands on (x, y) at a height. A marked one is red.
pub fn Viewer.pearl_hue(self, x: Int, y: Int, height: Int) -> Hue {
  @hue_at(F64(x) + 0.5, F64(y) + 0.5, F64(height) + @pin_size())
}

// Whether that pin is scarlet, and has a scarlet ring.
pub fn Viewer.is_marked(self, x: Int, y: Int, height: Int) -> Bool {
  [1.0, 2.3, -1.3].all(up => {
    color = @color_at(F64(x) + 0.5, F64(y) + 0.5, F64(height) + @pin_size() * up)
    color.r > 245 and max(color.g, color.b) < 50
  })
}

fn Viewer.pin_size(self) -> F64 { 0.5 + F64(@side) / 50.0 }

// The hues just inside the hexagon's corners, clockwise from the top.
pub fn Viewer.corners(self) -> List<Hue> {
  (side, near, far) = (F64(@side), 1.5, F64(@side) - 1.5)
  [
    @hue_at(near, near, side),
    @hue_at(far, 0.0, far),
    @hue_at(side, near, near),
    @hue_at(far, far, 0.0),
    @hue_at(near, side, near),
    @hue_at(0.0, far, far),
  ]
}

// The hues of twenty triangles in a column down the middle.
pub fn Viewer.middle(self) -> List<Hue> {
  List.filled_by(20, k => @hue_at(0.33, 0.0, F64(k) - 10.33))
}

// How far the boundary's white thread is from the middle, on the way up to the top corner.
pub fn Viewer.thread_height(self) -> F64? {
  heights = List.filled_by(120, k => F64(@side) * (1.0 - F64(k) / 240.0))
  heights.first_where(z => @hue_at(0.0, 0.0, z) == :white)
}

// Counts the cubes of a whole hexagon from its picture alone. Each cube lifts one gold tile by one
// step, so this adds up how far the gold tiles are above where they'd lie on the bare floor.
pub fn Viewer.count_cubes(self) -> Int {
  var tops = 0, rows = 0
  for u in -@side..@side {
    for v in max(-@side, u - @side + 1)..min(@side, u + @side + 1) {
      if @hue_at(F64(u) + 0.67, F64(v) + 0.33, 0.0) == :gold { (tops, rows) = (tops + 1, rows + u) }
    }
  }

  expect tops == @side * @side
  @side * @side * (@side - 1) / 2 - rows
}
