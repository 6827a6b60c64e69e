// The Plover's Act: find the one hurt bird among actors that are shown only as points of light.
import ./frames { Frames }
import ./rules/round { Round }
import ./views/backdrop { Sand, Sky }
import ./views/patch_view { Patch }

var round = Round.deal(1, 0)
var time = 0

task keep_time {
  var frames = Frames()
  loop {
    gap = await frames.next()
    @time += gap
  }
}

view Page() {
  <main class="dark">
    <div class="sky">
      <Sky darkness={0.0}/>
      <hgroup class="headline"><h1>"The Plover’s Act"</h1></hgroup>
    </div>
    <div class="sand">
      <Sand/>
      <ul class="flock">
        for place, bird in @round.birds key place {
          <li>
            <Patch bird={bird} time={@time} dots={@round.dots_of(bird)} plumage={F64(place)}/>
          </li>
        }
      </ul>
    </div>
  </main>
}
