// All that the page keeps in the browser: the evening, which page holds it, the best evening and
// practice's choices. Each `keep_` function says who may call it and what a failed save does. None
// shows a notice, which could cover a slip or a button.
import json { Json }
import page
import storage
import ./play/screens
import ./rules/kept { Kept }
import ./rules/practice { Choices, first_choices }

// The evening

const evening_key = "evening"

// The slot hears other tabs, and has stet check that old saves can still be read. It's never `set`,
// since it would go on offering an evening that it had failed to save, and it can't remove its key.
live evening_slot = storage.slot<Kept?>(evening_key, none, shows_notice: false)

// The kept evening as this page last heard of it, which is for showing.
pub live evening = @evening_slot.value

// The kept evening as it is now, which is for deciding by: a frozen tab misses what others save.
// This brings `evening` up to date too.
pub fn read_evening() -> Kept? {
  @evening_slot.read_again()
  @evening
}

// Only the page that holds the evening may call this. If it fails, the last save stays.
pub fn keep_evening(kept: Kept) {
  proved require not screens.current.is_practice()

  _ = write_evening(json.encode(kept))
}

// Only the page that holds the evening may call this. If it fails, the last save is dropped, since
// it's from before the rescue and would let the round be scored again.
pub fn keep_rescue(kept: Kept) {
  proved require not screens.current.is_practice()

  if not write_evening(json.encode(kept)) { _ = write_evening(none) }
}

fn write_evening(text: Str?) -> Bool {
  proved require not screens.current.is_practice()

  is_saved = Storage.set(:local, evening_key, text)
  @last_own.evening = snapshot().evening
  is_saved
}

// The hold
//
// Of all the pages in this browser's tabs and their histories, one holds the evening. Its name has
// a key of its own, where the old holder's last save can't cross with it.

const holder_key = "player"

var page_name = page.uuid()

data Snapshot { holder: Text?, evening: Text? }

// What was stored when this page took hold, with its own saves since.
var last_own = snapshot()

fn snapshot() -> Snapshot {
  Snapshot { holder: Storage.get(:local, holder_key), evening: Storage.get(:local, evening_key) }
}

// This is for a page where the warden begins an evening or carries on. If it fails, the old
// holder's name is removed, which full storage still allows, and that ends its hold.
pub fn take_hold() {
  proved require not screens.current.is_practice()

  if not Storage.set(:local, holder_key, @page_name) { _ = Storage.set(:local, holder_key, none) }
  @last_own = snapshot()
}

// A page that couldn't store its name holds the evening until another stores anything.
pub fn holds_evening() -> Bool {
  now = snapshot()
  now.holder == @page_name or now == @last_own
}

// The best evening

data Logbook { best_stars: Int = 0 }
Logbook is Json

live logbook = storage.slot("logbook", Logbook {}, shows_notice: false)
pub live best_stars = @logbook.value.best_stars

// This is for an evening's eighth rescue. If it fails, the stars count until the page is reloaded.
pub fn keep_best(stars: Int) {
  proved require not screens.current.is_practice()

  @logbook.change(saved => saved.best_stars = max(saved.best_stars, stars))
}

// Practice's choices

live choices_slot = storage.slot("practice", first_choices, shows_notice: false)
pub live last_choices = @choices_slot.value

// This is for practice's Start. If it fails, the choices last until the page is reloaded.
pub fn keep_choices(choices: Choices) { @choices_slot.set(choices) }
