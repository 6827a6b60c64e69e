// What it means for a screen to fit its window.
import test_tabs { BoundingBox, BrowserTab, css, role }

pub const sky_words = "header > *, .headline > *"

// In each window, every one of these parts is wholly in view and clear of the others, and nothing
// is wider than what holds it. Unless it `may_scroll`, the page is no taller than the window.
pub fn check_fit(tab: BrowserTab, parts: Str, windows: [(Int, Int)], may_scroll: Bool = false) {
  for (width, height) in windows {
    tab.resize(width, height)
    fault = misfit(tab, parts, F64(width), F64(height), may_scroll)
    expect (width, height, fault) == (width, height, none)
  }
}

fn misfit(tab: BrowserTab, parts: Str, width: F64, height: F64, may_scroll: Bool) -> Text? {
  if tab.overflows_horizontally(css("html, button, [role=tablist]")) {
    return "something is wider than what holds it"
  }

  frames = tab.bounding_boxes(css("main, dialog"))
  if not may_scroll and frames[0].height > height { return "the page scrolls" }

  // An open dialog scrolls by itself, and hides whatever is below its edge.
  bottom = min(height, frames.get(1).map(dialog => dialog.y + dialog.height) else height)
  boxes = tab.bounding_boxes(css(parts))
  for box in boxes {
    if box.x < 0.0 or box.x + box.width > width or box.y < 0.0 or box.y + box.height > bottom {
      return "the box at {box.x}, {box.y} is cut off"
    }

    if boxes.count(other => other.overlaps(box)) != 1 {
      return "the box at {box.x}, {box.y} overlaps another"
    }
  }

  none
}

pub const flock_parts = "{sky_words}, .flock canvas, .tag > *, footer > *"
const replay_parts = "{sky_words}, [role=tab], .close-up canvas, .fader, .onward"

pub fn patches(tab: BrowserTab) -> List<BoundingBox> { tab.bounding_boxes(css(".flock canvas")) }

// The flock fits, and each of its birds has a patch of the promised size.
pub fn check_flock(tab: BrowserTab, birds: Int, windows: [(Int, Int)]) {
  for window in windows {
    check_fit(tab, flock_parts, [window])
    found = patches(tab)
    expect found.size == birds
    expect (window, found.filter(patch => patch.width < 220.0 or patch.height < 64.0))
      == (window, [])
  }
}

// The replay fits, with a tab for each bird. Its chart may have to be scrolled to.
pub fn check_replay(tab: BrowserTab, birds: Int, windows: [(Int, Int)]) {
  for window in windows {
    check_fit(tab, replay_parts, [window], may_scroll: true)
    expect tab.count(role(:tab)) == birds
  }
}
