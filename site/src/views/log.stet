// The end of the evening: each round's hurt bird, in feathers if it was rescued.
import browser
import icons { Icon }
import ../figure/pose { Pose }
import ../paint/close_up { paint_close_up }
import ../paint/lights { paint_lights }
import ../paint/surface { Surface }
import ../play/beginning
import ../play/practicing
import ../play/watching
import ../rules/evening { Evening, Rescue }
import ../rules/practice { plan_to_retry }
import ../rules/round { Round }
import ../saves
import ./animation { Animation }
import ./stars { Stars }

pub view WardensLog(evening: Evening) {
  live best_stars = max(saves.best_stars, evening.stars())

  <section class="log" aria-label="The warden’s log">
    <ol>
      for index, rescue in evening.rescues key index {
        <Entry
          number={index + 1}
          round={Round.deal(evening.beach, index)}
          rescue={rescue}
          on.practice={practicing.open(plan: plan_to_retry(evening, index))}
        />
      }
    </ol>
    <p class="best">"Your best evening: {@best_stars.with_noun("star", "stars")}"</p>
    <Farewell beach={evening.beach}/>
  </section>
}

fn paint_portrait(surface: Surface, round: Round, time: Int, is_rescued: Bool) {
  // A missed bird has just the dots that it had in its round, and a rescued one has none.
  claim paint_lights.calls.size == if is_rescued { 0 } else { 1 }
  claim before paint_lights(_, _, dots, _) { dots == round.dots_of(round.birds[round.hurt]) }

  bird = round.birds[round.hurt]
  paint_close_up(surface, Pose(bird, time), round.dots_of(bird), if is_rescued { 1.0 } else { 0.0 })
}

view Entry(number: Int, round: Round, rescue: Rescue, on.practice) {
  live bird = round.birds[round.hurt]

  <li>
    <div class="portrait">
      <Animation on.frame={paint_portrait(value, round, watching.time, rescue.is_right())}/>
    </div>
    <h2>
      "Round {number}: " if rescue.is_right() { "rescued" } else { "missed" }
    </h2>
    <p>"{@bird.favored.label}, {round.dot_count} dots"</p>
    <Stars count={rescue.stars()}/>
    if not rescue.is_right() {
      <button
        class="small retry"
        aria-label="Practice this, round {number}"
        on.click={on.practice()}
      >
        "Practice this"
      </button>
    }
  </li>
}

view Farewell(beach: Int) {
  var notice = ""

  action copy_link() {
    skip if running

    page_address = window.location.href.cut('#').0.cut('?').0
    link = "{page_address}?beach={beach}"
    @notice = if await Clipboard.write(link) { "Link copied. It has the same birds." } else { link }
  }

  <div class="row">
    <button class="primary" on.click={beginning.begin()}>"Watch another beach"</button>
    <button class="ghost" on.click={practicing.open()}>"Practice"</button>
    <button class="ghost" on.click={copy_link()}>
      <Icon name={icons.link}/>"Challenge a friend"
    </button>
  </div>
  <p role="status">{@notice}</p>
}
