// The first screen, where a plover melts into its dots and back again.
import math { tau }
import ../figure/point { smooth }
import ../figure/pose { Pose }
import ../paint/close_up { paint_close_up }
import ../paint/surface { Surface }
import ../play/beginning
import ../play/practicing
import ../play/screens
import ../play/watching
import ../rules/anatomy { Dot }
import ../rules/bird { Bird }
import ../rules/routine { demonstration }
import ./animation { Animation }

const host = Bird {
  role: :actor(:novice),
  favored: :right_wing,
  strain: :dash,
  routine: demonstration,
}

const melting_period = 9000.0

fn paint_host(surface: Surface) {
  plumage = smooth(0.5 + 1.3 * (tau * F64(watching.time) / melting_period).cos())
  paint_close_up(surface, Pose(host, watching.time), Dot.all, plumage)
}

pub view Title() {
  <section class="title">
    <div
      class="host"
      role="img"
      aria-label="A plover with a trailing wing, fading into points of light"
    >
      <Animation on.frame={paint_host(value)}/>
    </div>
    <div class="story">
      <p>
        "A plover will fake an injury to lure you away from its nest. You’re the beach warden, "
        "and at dusk all you can see of a bird is a few points of light."
      </p>
      <p>
        <strong class="honest">"A hurt bird"</strong>" favors the same joint, whatever it’s doing."
      </p>
      <p><strong>"An actor"</strong>" forgets for a moment, as it turns or dashes."</p>
      <div class="row">
        if beginning.offered is some(evening) and not evening.is_over() {
          <button class="primary" autofocus on.click={beginning.carry_on()}>
            "Carry on: round {evening.index + 1}"
          </button>
          <button class="ghost" on.click={beginning.begin()}>"Start over"</button>
        } else {
          <button class="primary" autofocus on.click={beginning.begin()}>"Begin the watch"</button>
          if beginning.offered is not none {
            <button class="ghost" on.click={beginning.carry_on()}>"See your log"</button>
          }
        }
        <button id="practice" class="ghost" on.click={practicing.open()}>"Practice"</button>
        <button class="ghost" on.click={screens.open_guide()}>"Show me how"</button>
      </div>
    </div>
  </section>
}
