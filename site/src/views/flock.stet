// The round itself: each bird on its patch, with the warden's buttons.
import browser
import icons { Icon }
import ../figure/arrangement { Area, arrange, least_height }
import ../figure/point { smooth }
import ../game
import ../paint/patch { paint_patch }
import ../play/showing { Showing }
import ../play/watching
import ../rules/evening { star_time, stars_on_offer }
import ../words { names }
import ./animation { Animation }
import ./stars { Stars }

const feathering_time = 1000.0

// In a narrower cell than this, the "Acting" button is only its icon.
const full_tag_width = 250

pub view Flock(showing: Showing) {
  live size = showing.round.birds.size
  var sand = Area { width: 0, height: 0 }
  live arrangement = arrange(@size, @sand)
  live cell = @arrangement.cell(@size, @sand)

  fn follow_size(element: HTMLElement) {
    @sand = measure(element)
    ResizeObserver(_ => @sand = measure(element)).observe(element)
  }

  <div
    class="flock"
    class.beside={@arrangement.is_tag_beside}
    class.paired={@arrangement == :two_wide_columns}
    class.compact={@arrangement.is_tag_beside or @cell.width < full_tag_width}
    style.--cell-width="{in_rems(@cell.width)}rem"
    style.--cell-height="{in_rems(@cell.height)}rem"
    style.min-height="{in_rems(least_height(@size, @sand.width))}rem"
    on.mount={follow_size(element)}
  >
    <ul aria-label="The birds">
      for place in 0..@size { <Suspect showing={showing} place={place}/> }
    </ul>
  </div>
  <footer>
    if showing.verdict is none {
      if showing.earns_stars { <Stakes/> }
      <PauseButton/>
    }
  </footer>
}

fn in_rems(length: Int) -> F64 { F64(length) / 16.0 }

fn measure(element: HTMLElement) -> Area {
  font_size = window.get_computed_style(document.document_element).get_property_value("font-size")
  rem = font_size.replace("px", "").to_float() else panic("a computed size is in pixels")
  box = element.get_bounding_client_rect()
  Area {
    width: (box.width * 16.0 / rem).floor().to_int_clamped(),
    height: (box.height * 16.0 / rem).floor().to_int_clamped(),
  }
}

view Suspect(showing: Showing, place: Int) {
  live name = names[place]
  live tuft = showing.tufts.get(place)
  live is_marked = watching.marked.has(place)
  live is_open = showing.verdict is none

  // The feathers come back once the rescue has been made.
  live plumage = match showing.verdict {
    some(rescue) => smooth(F64(watching.time - rescue.watched) / feathering_time)
    none => 0.0
  }

  <li class.open={@is_open} class.marked={@is_open and @is_marked}>
    <div class="picture" role="presentation" on.click={game.rescue(place)}>
      <Animation
        on.frame={paint_patch(value, showing.round, place, @tuft, watching.time, @plumage)}
      />
    </div>
    <div class="tag">
      <h2>{@name}</h2>
      if @is_open {
        <button class="small rescue" aria-label="Rescue {@name}" on.click={game.rescue(place)}>
          "Rescue"
        </button>
        <button
          class="small ghost"
          aria-label="Mark {@name} as acting"
          aria-pressed={@is_marked}
          on.click={game.toggle_mark(place)}
        >
          <Icon name={icons.drama}/><span>"Acting"</span>
        </button>
      } else if showing.round.birds[place].is_hurt() {
        <p class="truth honest">"Hurt"</p>
      } else {
        <p class="truth">"Acting"</p>
      }
    </div>
  </li>
}

view Stakes() {
  live stars = stars_on_offer(watching.time)
  live seconds_left = (star_time - watching.time % star_time).ceil_div(1000)

  <p class="stakes">
    <Stars count={@stars}/>
    <span>
      if @stars > 1 { "for {@seconds_left} s more" } else { "Take your time" }
    </span>
  </p>
}

view PauseButton() {
  <button class="small ghost pause" on.click={game.toggle_pause()}>
    <Icon name={if watching.is_paused { icons.play } else { icons.pause }}/>
    if watching.is_paused { "Resume" } else { "Pause" }
  </button>
}
