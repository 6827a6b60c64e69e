import test_tabs { css, wait }
import ./warden { go_to_next_round, open_first_round, wait_for_replay }

with test_tabs

const windows = [(1920, 1080), (1280, 640), (820, 1180), (390, 740), (360, 620), (844, 390)]

test "in every round, each patch is wholly in the window and clear of the others" {
  set_time_limit(180s)
  tab = open_first_round()
  for index, birds in [2, 3, 3, 4, 4, 5, 5, 6] {
    if index > 0 { go_to_next_round(tab) }
    tab.click("Pause")
    for (width, height) in windows {
      tab.resize(width, height)
      expect not tab.overflows_horizontally(css("html"))
      patches = tab.bounding_boxes(css(".flock canvas"))
      tags = tab.bounding_boxes(css(".tag > *"))
      expect patches.size == birds
      for patch in patches {
        expect patch.width >= 220.0 and patch.height >= 64.0
        expect patch.x >= 0.0 and patch.x + patch.width <= F64(width)
        expect patch.y >= 0.0 and patch.y + patch.height <= F64(height)
        expect patches.count(other => other.overlaps(patch)) == 1
        expect not tags.any(tag => tag.overlaps(patch))
      }
    }

    tab.click("Rescue Ash")
  }

  wait_for_replay(tab)
  tab.resize(360, 620)
  expect not tab.overflows_horizontally(css("html"))
}
