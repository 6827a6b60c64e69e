// The replay: one bird at a time, in its feathers or its dots, slowed down at its telltale stride.
import icons { Icon }
import widgets/tabs
import ../figure/playhead { advanced, round_time, speed }
import ../figure/pose { Pose }
import ../frames { Frames }
import ../game
import ../paint/close_up { paint_close_up, paint_protractor }
import ../paint/lights { paint_lights }
import ../paint/surface { Surface }
import ../paint/trace { paint_trace }
import ../play/showing { Showing }
import ../rules/bird { Bird, degree }
import ../rules/round { Round }
import ../rules/routine { lap_length }
import ../words { names }
import ./animation { Animation }
import ./fader { Fader }

pub view Replay(showing: Showing, first: Int) {
  var place = first
  var feather_percent = 100
  live birds = showing.round.birds

  <section class="replay" aria-label="Replay">
    <div class="strip" class.crowded={@birds.size > 3}>
      <tabs.Tabs
        id="birds"
        aria-label="Bird to replay"
        items={List.filled_by(@birds.size, at => at)}
        selected={@place}
        on.select={@place = value}
      >
        view label(at) {
          <Icon name={if @birds[at].is_hurt() { icons.bandage } else { icons.drama }}/>
          {names[at]}
        }
      </tabs.Tabs>
    </div>
    <tabs.Panel id="birds" class="panel">
      <Player
        key={@place}
        round={showing.round}
        place={@place}
        feather_percent={edit @feather_percent}
      />
    </tabs.Panel>
    <button class="primary onward" autofocus on.click={game.go_on()}>
      {showing.onward}
      <Icon name={icons.arrow_right}/>
    </button>
  </section>
}

view Player(round: Round, place: Int, edit feather_percent: Int) {
  live bird = round.birds[place]
  var playhead = 0.0
  var is_playing = true
  live shown = @playhead.to_int_clamped()

  task play {
    run while @is_playing

    var frames = Frames()
    loop {
      gap = await frames.next()
      @playhead = advanced(@playhead, gap)
    }
  }

  fn scrub(to: Int) {
    @playhead = F64(to)
    @is_playing = false
  }

  fn play_again() {
    @playhead = 0.0
    @is_playing = true
  }

  <div class="stage">
    <CloseUp
      round={round}
      bird={@bird}
      time={round_time(@bird, @shown)}
      plumage={F64(@feather_percent) / 100.0}
      is_slow={@is_playing and speed(@playhead) < 0.5}
    />
    <Fader percent={edit @feather_percent}/>
  </div>
  <div class="notes">
    <h2 class.honest={@bird.is_hurt()}>{words.finding(@bird, names[place])}</h2>
    <p>{words.evidence(@bird, names[place])}</p>
    <div class="trace" role="img" aria-label="A chart of the joint’s bend through one lap">
      <Animation on.frame={paint_trace(value, @bird, @shown)}/>
    </div>
    <input
      type="range"
      aria-label="Replay position"
      min="0"
      max={lap_length}
      step="20"
      value={@shown}
      on.input={scrub(value)}
    />
    <div class="row">
      <button class="small ghost" on.click={@is_playing = not @is_playing}>
        <Icon name={if @is_playing { icons.pause } else { icons.play }}/>
        if @is_playing { "Pause" } else { "Play" }
      </button>
      <button class="small ghost end" on.click={play_again()}>
        <Icon name={icons.rotate_ccw}/>
        "See the stride again"
      </button>
    </div>
  </div>
}

fn paint_stride(surface: Surface, round: Round, bird: Bird, time: Int, plumage: F64) {
  // In feathers the bird isn't lit, and otherwise it has just the dots that it had in its flock.
  claim paint_lights.calls.size == if plumage < 1.0 { 1 } else { 0 }
  claim before paint_lights(_, _, dots, _) { dots == round.dots_of(bird) }
  claim paint_protractor.calls.size == 1

  pose = Pose(bird, time)
  paint_close_up(surface, pose, round.dots_of(bird), plumage)
  paint_protractor(surface.pen, pose, bird.favored)
}

view CloseUp(round: Round, bird: Bird, time: Int, plumage: F64, is_slow: Bool) {
  live degrees = bird.bend(bird.favored, time).ceil_div(degree)
  live limit = bird.favored.limb.limit

  <div class="close-up">
    <Animation on.frame={paint_stride(value, round, bird, time, plumage)}/>
    <p class="gauge" class.honest={@degrees <= @limit}>
      <strong>"{@degrees}°"</strong>
      <span>"{bird.favored.label}, limit {@limit}°"</span>
    </p>
    if is_slow { <p class="slow">"Slow motion"</p> }
  </div>
}
