// A warden wanders at random among tabs and their histories, and these check each step for harm.
import json
import random { Rng }
import test_tabs { BrowserTab, css, wait }
import ./rules/kept { Kept }
import ./warden { kept_after, open_page, progress, wait_for_replay }

with test_tabs

type Step = play | start_over | mark | pause | linger | reload | visit | back | forward

// Most steps play, so that the other pages fall behind.
const steps: List<Step> = [
  :play, :play, :play, :play, :play, :play, :play, :play, :start_over, :mark, :pause, :linger,
  :reload, :visit, :visit, :back, :back, :forward,
]

// What a step turned out to do.
type Deed = began | replaced | declined | carried_on | rescued | other

// A tab, and how far it can go back and forward.
data Visitor { tab: BrowserTab, behind: Int = 0, ahead: Int = 0 }

fn kept_in(tab: BrowserTab) -> Kept? { json.decode<Kept>(try tab.stored(:local, "evening")) }

fn is_in_evening(tab: BrowserTab) -> Bool { tab.count(css(".flock, .replay")) > 0 }

fn press(tab: BrowserTab, button: Str, edit rng: Rng) -> Deed {
  earlier = kept_in(tab)
  tab.click(button)
  if button.starts_with("Carry on") { return :carried_on }

  // Whatever the button, the warden is asked just when there's something to lose.
  is_asked = tab.count(css("dialog")) > 0
  expect is_asked == (1 <= (earlier?.rescues.size else 0) <= 7)
  if not is_asked { return :began }

  // The answer may lie just where the button was.
  wait(600ms)
  if rng.chance(0.5) {
    tab.click("Replace it")
    return :replaced
  }

  tab.click("Keep it")
  :declined
}

// Presses whatever takes this page's evening further.
fn play(tab: BrowserTab, edit rng: Rng) -> Deed {
  if tab.count(css(".title, .log")) > 0 {
    return press(tab, tab.texts(css(".primary"))[0], edit rng)
  }

  if tab.count(css(".rescue")) > 0 {
    wait(600ms)
    tab.click("Rescue {["Ash", "Bay"][rng.below(2)]}")
    return :rescued
  }

  wait_for_replay(tab)
  tab.click(css(".onward"))
  :other
}

fn Visitor.take_step(edit self, edit rng: Rng) -> Deed {
  match steps[rng.below(steps.size)] {
    :play => return play(@tab, edit rng)
    :start_over => if @tab.is_visible("Start over") { return press(@tab, "Start over", edit rng) }
    :mark => @tab.press("a")
    :pause => @tab.press("p")
    :linger => wait(1100ms)
    :reload => @tab.reload()
    :visit => {
      (@behind, @ahead) = (@behind + 1, 0)
      @tab.visit("/?visit={@behind}{["", "", "&beach=7", "&beach=8"][rng.below(4)]}")
    }
    :back => if @behind > 0 {
      (@behind, @ahead) = (@behind - 1, @ahead + 1)
      @tab.back()
    }
    :forward => if @ahead > 0 {
      (@behind, @ahead) = (@behind + 1, @ahead - 1)
      @tab.forward()
    }
  }

  @tab.set_frame_rate(20)
  :other
}

// The wandering starts a few rounds from the end, so that some evenings reach their log.
fn open_tabs() -> List<Visitor> {
  first = open_page("/", kept: kept_after(5), window: (440, 500))
  [first, open_page("/", window: (440, 500))].map(tab => Visitor { tab })
}

fn has_every_rescue(now: Kept?, earlier: Kept?) -> Bool {
  was = earlier else return true
  kept = now else return false
  kept.beach == was.beach
    and kept.index >= was.index
    and kept.rescues.size >= was.rescues.size
    and kept.rescues[..was.rescues.size] == was.rescues
}

test "wherever the warden goes, one page has the evening, and no rescue is taken back" {
  set_time_limit(600s)
  var rng = random.new(each(1..=4)), visitors = open_tabs(), player = 0
  for _ in 0..60 {
    at = rng.below(visitors.size)
    earlier = kept_in(visitors[at].tab)
    was_playing = is_in_evening(visitors[player].tab)
    deed = visitors[at].take_step(edit rng)
    kept = kept_in(visitors[at].tab)
    expect deed is :began | :replaced or has_every_rescue(kept, earlier)
    if deed == :rescued {
      expect kept?.rescues.size == (earlier?.rescues.size else 0) + 1
    }

    if deed is :began | :replaced | :carried_on { player = at }
    if deed is :began | :replaced | :carried_on or (at != player and was_playing) {
      expect is_in_evening(visitors[player].tab)
    }

    for number, visitor in visitors {
      if not is_in_evening(visitor.tab) { continue }
      evening = kept?.offer(none) else panic("the evening that's being played is kept")
      shown = progress(visitor.tab)
      expect (number, shown[0], shown[2])
        == (player, "Round {evening.index + 1} of 8", evening.stars().with_noun("star", "stars"))
    }
  }
}

test "while storage fills and frees up, only a rescue that can't be saved drops the evening" {
  set_time_limit(600s)
  var rng = random.new(each(5..=8)), visitors = open_tabs(), is_full = false

  // If storage is full when an evening is begun, the one that it replaces goes only later.
  var given_up: Kept? = none
  for _ in 0..60 {
    if rng.chance(0.15) {
      is_full = not is_full
      for visitor in visitors { visitor.tab.set_storage_full(is_full) }
    }

    at = rng.below(visitors.size)
    (earlier, was_behind) = (kept_in(visitors[at].tab), visitors[at].behind)
    deed = visitors[at].take_step(edit rng)

    // The test browser fills one page at a time, and tells one from the history only of a change.
    if visitors[at].behind != was_behind {
      for setting in [not is_full, is_full] { visitors[at].tab.set_storage_full(setting) }
    }

    kept = kept_in(visitors[at].tab)
    if deed is :began | :replaced { given_up = earlier }
    if deed is :began | :replaced | :carried_on { expect is_in_evening(visitors[at].tab) }
    if deed == :rescued and is_full {
      expect kept is none
    } else {
      expect earlier == given_up or has_every_rescue(kept, earlier)
    }
  }
}
