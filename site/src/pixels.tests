// Reads a bird back from its canvas. The figures here are the tests' own, and not the painters', so
// that a slip in a painter can't move both.
import test_tabs { BoundingBox, BrowserTab, TestColor, css }
import ./figure/point { Point }
import ./figure/pose { Pose }
import ./rules/round { Round }

pub fn patch(place: Int) -> Text { css(".flock li:nth-child({place + 1}) canvas") }

// A patch is 530 by 162, with the sand 14 above its bottom edge.
pub fn scale_of(box: BoundingBox) -> F64 { min(box.width / 530.0, box.height / 162.0) }

// This is measured from the canvas's top left corner.
pub fn pixel_in_patch(box: BoundingBox, place: Point) -> Point {
  Point { x: box.width / 2.0, y: box.height } + (place - Point { y: 14.0 }) * scale_of(box)
}

pub fn colors_in_patch(tab: BrowserTab, canvas: Str, places: [Point]) -> List<TestColor> {
  box = tab.bounding_box(canvas)
  places.map(place => pixel_in_patch(box, place)).map(at => tab.color_at(canvas, at.x, at.y))
}

// The camera follows the hip, and takes in 170 units, with the sand 148 down. So each of `places`
// is measured from the sand below the hip.
pub fn colors_in_close_up(tab: BrowserTab, canvas: Str, places: [Point]) -> List<TestColor> {
  box = tab.bounding_box(canvas)
  scale = box.height / 170.0
  places.map(
    place => tab.color_at(canvas, box.width / 2.0 + place.x * scale, (148.0 + place.y) * scale)
  )
}

pub fn is_light(color: TestColor) -> Bool { color == TestColor { r: 255, g: 248, b: 226, a: 255 } }

// Whether every bird has its dots where they are at this time. This leaves out a dot whose middle
// is under the soft edge of another, where the browser rounds the color.
pub fn shows_flock(tab: BrowserTab, round: Round, time: Int) -> Bool {
  every place, bird in round.birds {
    dots = round.dots_of(bird).map(dot => Pose(bird, time).dot(dot))
    clear = dots.filter(dot => dots.count(other => (other - dot).length() < 5.0) == 1)
    clear.size >= 3 and colors_in_patch(tab, patch(place), clear).all(is_light)
  }
}
