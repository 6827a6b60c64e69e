// An evening's rounds, which go on only while this page holds the evening.
import ../rules/evening { Evening }
import ../rules/kept { Kept }
import ../saves
import ./screens
import ./watching

pub fn open(take evening: Evening) {
  watching.start(:evening(evening))
  keep_progress()
}

// Saves the evening, if one of its rounds is being watched.
pub fn keep_progress() {
  claim before Storage.set { last saves.holds_evening returned true }

  :flock(:evening(evening)) = screens.current else return
  if not saves.holds_evening() { return give_way() }
  saves.keep_evening(Kept.of(evening, watching.time, watching.marked))
}

pub fn rescue(take evening: Evening, place: Int) {
  proved require not screens.current.is_practice()

  if make_rescue(edit evening, place) and evening.is_over() { saves.keep_best(evening.stars()) }
}

// Returns false if no rescue was made.
fn make_rescue(edit evening: Evening, place: Int) -> Bool {
  proved require not screens.current.is_practice()
  claim before Evening.rescue { last saves.holds_evening returned true }
  claim before Storage.set { last saves.holds_evening returned true }

  if not saves.holds_evening() {
    give_way()
    return false
  }

  if not evening.rescue(place, watching.time) { return false }
  watching.show_verdict(:evening(evening))
  saves.keep_rescue(Kept.of(evening, watching.time, watching.marked))
  true
}

pub fn go_on(take evening: Evening) {
  proved require not screens.current.is_practice()

  if not saves.holds_evening() { return give_way() }
  if evening.is_over() { return screens.show(:log(evening)) }
  if evening.next_round() { open(evening) }
}

// A practice or a log is undisturbed when another page takes hold.
task watch_other_pages {
  run while screens.current is :flock(:evening(_)) | :replay(:evening(_))

  // A page that was frozen, or left in the tab's history, may have missed "storage".
  loop {
    await Window.wait_for(["storage", "visibilitychange", "pageshow"])
    if not saves.holds_evening() { give_way() }
  }
}

// Leaves the evening to the page that holds it now.
fn give_way() {
  screens.show(:title)
  screens.close_guide()
  watching.unpause()
}
