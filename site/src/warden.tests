// Steps and measurements that the page tests share.
import test_tabs { BoundingBox, BrowserTab, TestColor, becomes_true, css, open_blank_tab, wait }
import ./figure/point { Point }

// These are the hurt birds of beach 7, round by round.
pub const hurt_birds: List<Text> = ["Bay", "Cove", "Cove", "Dune", "Dune", "Cove", "Cove", "Dune"]

pub fn open_first_round(beach: Int = 7, has_touch_screen: Bool = false) -> BrowserTab {
  tab = open_blank_tab()
  if has_touch_screen { tab.add_touch_screen() }
  tab.visit("/?beach={beach}")

  // These are the fewest frames at which the birds move at their true speed.
  tab.set_frame_rate(20)
  tab.click("Begin the watch")
  wait(1s)
  tab
}

pub fn wait_for_replay(tab: BrowserTab) {
  expect becomes_true(4s, () => tab.is_visible(css(".replay")))
}

pub fn go_to_next_round(tab: BrowserTab) {
  wait_for_replay(tab)
  tab.click("Next round")
}

pub fn open_last_round(beach: Int = 7, has_touch_screen: Bool = false) -> BrowserTab {
  tab = open_first_round(beach: beach, has_touch_screen: has_touch_screen)
  for _ in 0..7 {
    wait(1s)
    tab.click("Rescue Ash")
    go_to_next_round(tab)
  }

  tab
}

// What's kept of beach 7 once this many of its hurt birds have been rescued, each in two seconds.
// It's written out by hand, as a browser would still have it from this version of the page.
pub fn kept_after(rescues: Int) -> Text {
  made = [1, 2, 2, 3, 3, 2, 2, 3, 3][..rescues]
    .map(place => "\{\"picked\":{place},\"hurt\":{place},\"watched\":2000}")
    .join(",")
  "\{\"beach\":7,\"index\":{min(rescues, 7)},\"rescues\":[{made}],\"time\":2000,\"marked\":[]}"
}

pub fn patch(place: Int) -> Text { css(".flock li:nth-child({place + 1}) canvas") }

// A patch is 530 by 162, with the sand 14 above its bottom edge.
pub fn scale_of(box: BoundingBox) -> F64 { min(box.width / 530.0, box.height / 162.0) }

// This is measured from the canvas's top left corner.
pub fn pixel_in_patch(box: BoundingBox, place: Point) -> Point {
  Point { x: box.width / 2.0, y: box.height } + (place - Point { y: 14.0 }) * scale_of(box)
}

pub fn colors_in_patch(tab: BrowserTab, canvas: Str, places: [Point]) -> List<TestColor> {
  box = tab.bounding_box(canvas)
  places.map(place => pixel_in_patch(box, place)).map(at => tab.color_at(canvas, at.x, at.y))
}

pub fn is_light(color: TestColor) -> Bool { color == TestColor { r: 255, g: 248, b: 226, a: 255 } }
