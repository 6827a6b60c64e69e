// The round itself: each bird on its patch, with the warden's buttons.
import icons { Icon }
import ../figure/point { smooth }
import ../game
import ../paint/patch { paint_patch }
import ../rules/bird { Bird }
import ../rules/evening { star_time, stars_on_offer }
import ../words { names }
import ./animation { Animation }
import ./stars { Stars }

const feathering_time = 1000.0

// The feathers come back once the rescue has been made.
live plumage = match game.evening.verdict() {
  some(rescue) => smooth(F64(game.time - rescue.watched) / feathering_time)
  none => 0.0
}

pub view Flock() {
  live size = game.evening.round.birds.size

  <div class="flock flock-of-{@size}" class.large={@size > 3}>
    <ul aria-label="The birds">
      for place, bird in game.evening.round.birds key place { <Suspect place={place} bird={bird}/> }
    </ul>
  </div>
  <footer>
    if game.evening.verdict() is none { <Stakes/> }
  </footer>
}

view Suspect(place: Int, bird: Bird) {
  live name = names[place]
  live is_marked = game.marked.has(place)
  live is_open = game.evening.verdict() is none

  <li class.open={@is_open} class.marked={@is_open and @is_marked}>
    <div class="picture" role="presentation" on.click={game.rescue(place)}>
      <Animation on.frame={paint_patch(value, game.evening.round, place, game.time, @plumage)}/>
    </div>
    <div class="tag">
      <h2>{@name}</h2>
      if @is_open {
        <button class="small rescue" aria-label="Rescue {@name}" on.click={game.rescue(place)}>
          "Rescue"
        </button>
        <button
          class="small ghost"
          aria-label="Mark {@name} as acting"
          aria-pressed={@is_marked}
          on.click={game.toggle_mark(place)}
        >
          <Icon name={icons.drama}/><span>"Acting"</span>
        </button>
      } else if bird.is_hurt() {
        <p class="truth honest">"Hurt"</p>
      } else {
        <p class="truth">"Acting"</p>
      }
    </div>
  </li>
}

view Stakes() {
  live stars = stars_on_offer(game.time)
  live seconds_left = (star_time - game.time % star_time).ceil_div(1000)

  <p class="stakes">
    <Stars count={@stars}/>
    <span>
      if @stars > 1 { "for {@seconds_left} s more" } else { "Take your time" }
    </span>
  </p>
  <button class="small ghost pause" on.click={game.toggle_pause()}>
    <Icon name={if game.is_paused { icons.play } else { icons.pause }}/>
    if game.is_paused { "Resume" } else { "Pause" }
  </button>
}
