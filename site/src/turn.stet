// Whose turn it is to play the evening, among the pages in this browser's tabs and their histories.
import json
import page
import ./rules/kept { Kept }

pub const evening_key = "evening"

// The name isn't kept with the evening, where the old page's last save could cross with it.
const player_key = "player"

data Stored { player: Text?, evening: Text? }

var name = page.uuid()

// What was stored when this page took the turn, and has saved since.
var left = stored()

fn stored() -> Stored {
  Stored { player: Storage.get(:local, player_key), evening: Storage.get(:local, evening_key) }
}

pub fn take_over() {
  // Full storage still lets the last player's name be removed, which ends that page's turn.
  if not Storage.set(:local, player_key, @name) { _ = Storage.set(:local, player_key, none) }
  @left = stored()
}

// A page that couldn't store its name has the turn until another stores anything.
pub fn is_ours() -> Bool {
  now = stored()
  now.player == @name or now == @left
}

// Keeps this evening, or drops the kept one. Returns false if the browser refuses.
pub fn save(evening: Kept?) -> Bool {
  is_saved = Storage.set(:local, evening_key, evening.map(kept => json.encode(kept)))
  @left.evening = stored().evening
  is_saved
}
