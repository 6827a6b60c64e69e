// The replay: one bird at a time in its feathers, slowed down at its telltale stride.
import icons { Icon }
import widgets/tabs
import ../figure/playhead { advanced, round_time, speed }
import ../figure/pose { Pose }
import ../frames { Frames }
import ../game
import ../paint/close_up { paint_close_up, paint_protractor }
import ../paint/lights { paint_lights }
import ../paint/surface { Surface }
import ../paint/trace { paint_trace }
import ../rules/bird { Bird, degree }
import ../rules/routine { lap_length }
import ../words { names }
import ./animation { Animation }

pub view Replay(first: Int) {
  var place = first
  live birds = game.evening.round.birds

  <section class="replay" aria-label="Replay">
    <div class="choices">
      <tabs.Tabs
        id="birds"
        aria-label="Bird to replay"
        items={List.filled_by(@birds.size, at => at)}
        selected={@place}
        on.select={@place = value}
      >
        view label(at) {
          <Icon name={if @birds[at].is_hurt() { icons.bandage } else { icons.drama }}/>
          {names[at]}
        }
      </tabs.Tabs>
    </div>
    <tabs.Panel id="birds" class="panel">
      <Player key={@place} bird={@birds[@place]} name={names[@place]}/>
    </tabs.Panel>
    <button class="primary onward" autofocus on.click={game.go_on()}>
      if game.evening.is_over() { "See your log" } else { "Next round" }
      <Icon name={icons.arrow_right}/>
    </button>
  </section>
}

view Player(bird: Bird, name: Str) {
  var playhead = 0.0
  var is_playing = true
  live shown = @playhead.to_int_clamped()

  task play {
    run while @is_playing

    var frames = Frames()
    loop {
      gap = await frames.next()
      @playhead = advanced(@playhead, gap)
    }
  }

  fn scrub(to: Int) {
    @playhead = F64(to)
    @is_playing = false
  }

  fn play_again() {
    @playhead = 0.0
    @is_playing = true
  }

  <CloseUp
    bird={bird}
    time={round_time(bird, @shown)}
    is_slow={@is_playing and speed(@playhead) < 0.5}
  />
  <div class="notes">
    <h2 class.honest={bird.is_hurt()}>{words.finding(bird, name)}</h2>
    <p>{words.evidence(bird, name)}</p>
    <div class="trace" role="img" aria-label="A chart of the joint’s bend through one lap">
      <Animation on.frame={paint_trace(value, bird, @shown)}/>
    </div>
    <input
      type="range"
      aria-label="Replay position"
      min="0"
      max={lap_length}
      step="20"
      value={@shown}
      on.input={scrub(value)}
    />
    <div class="row">
      <button class="small ghost" on.click={@is_playing = not @is_playing}>
        <Icon name={if @is_playing { icons.pause } else { icons.play }}/>
        if @is_playing { "Pause" } else { "Play" }
      </button>
      <button class="small ghost end" on.click={play_again()}>
        <Icon name={icons.rotate_ccw}/>
        "See the stride again"
      </button>
    </div>
  </div>
}

fn paint_stride(surface: Surface, bird: Bird, time: Int) {
  claim paint_lights never called

  pose = Pose(bird, time)
  paint_close_up(surface, pose, [], 1.0)
  paint_protractor(surface.pen, pose, bird.favored)
}

view CloseUp(bird: Bird, time: Int, is_slow: Bool) {
  live degrees = bird.bend(bird.favored, time).ceil_div(degree)
  live limit = bird.favored.limb.limit

  <div class="close-up">
    <Animation on.frame={paint_stride(value, bird, time)}/>
    <p class="gauge" class.honest={@degrees <= @limit}>
      <strong>"{@degrees}°"</strong>
      <span>"{bird.favored.label}, limit {@limit}°"</span>
    </p>
    if is_slow { <p class="slow">"Slow motion"</p> }
  </div>
}
