// The Plover's Act: find the one hurt bird among actors that are shown only as points of light.
import ./game
import ./keys
import ./paint/lights { paint_lights }
import ./paint/patch
import ./paint/tuft { paint_tuft }
import ./play/beginning
import ./play/practicing
import ./play/rounds
import ./play/screens
import ./play/showing { Showing }
import ./play/watching
import ./rules/evening { Evening }
import ./rules/levels { round_count }
import ./saves
import ./seeds { RandomSeeds, Seeds }
import ./views/backdrop { Sand, Sky }
import ./views/choices { PracticeChoices }
import ./views/flock { Flock }
import ./views/guide { Guide }
import ./views/log { WardensLog }
import ./views/question { Question }
import ./views/replay { Replay }
import ./views/summary { Summary }
import ./views/title { Title }
import ./views/top_bar { TopBar }
import ./words

with Seeds = RandomSeeds {}

// A round's bird is lit only where a claim says which dots it has. The birds on the first screen
// and in the field guide belong to no round.
claim never uses paint_lights except [
  patch.paint_patch,
  log.paint_portrait,
  replay.paint_stride,
  Title,
  Guide,
]

// Only a patch can have a tuft, so a replay never does.
claim never uses paint_tuft except [patch.paint_patch]

// Only saves.stet writes to storage. A practice saves only its choices, since the first three of
// these require that there's no practice.
claim never uses Storage.set except [
  saves.write_evening,
  saves.take_hold,
  saves.keep_best,
  saves.keep_choices,
]

claim never uses saves.keep_choices except [practicing.start]
claim never uses saves.keep_best except [rounds.rescue]

// These two claim that they save and score only while this page holds the evening.
claim never uses saves.write_evening except [rounds.keep_progress, rounds.make_rescue]
claim never uses Evening.rescue except [rounds.make_rescue]

// A page takes hold only when the warden begins an evening there, or carries on.
claim never uses saves.take_hold except [beginning.start_evening, beginning.carry_on]

// An evening begins only if nothing is at stake, or from the question.
claim never uses beginning.start_evening except [
  beginning.begin_unasked,
  beginning.accept_replacing,
]

claim never uses beginning.accept_replacing except [Question]
claim never uses rounds.open except [beginning.start_evening, rounds.go_on]

view Page() {
  <main class="dark" on.keydown={keys.press(event)}>
    <div class="sky">
      <Sky darkness={F64(game.dusk) / F64(round_count - 1)}/>
      <TopBar/>
      <Headline/>
    </div>
    <div class="sand">
      <Sand/>
      match screens.current {
        :title => <Title/>
        :log(evening) => <WardensLog evening={evening}/>
        :choices(first) => <PracticeChoices first={first}/>
        :summary(practice) => <Summary practice={practice}/>
        :flock(_) => if screens.showing is some(showing) { <Flock showing={showing}/> }
        :replay(_) => if screens.showing is some(showing) and showing.verdict is some(rescue) {
          <Replay showing={showing} first={rescue.picked}/>
        }
      }
    </div>
    if screens.is_guide_open { <Guide on.close={screens.close_guide()}/> }
    if beginning.is_asking and beginning.at_stake is some(kept) { <Question kept={kept}/> }
  </main>
}

view Headline() {
  <hgroup class="headline" aria-live="polite">
    match screens.current {
      :title => {
        <h1>"The Plover’s Act"</h1>
        <p>"One bird is hurt. The rest are only acting."</p>
      }
      :log(evening) => {
        <h1>{words.rank(evening.stars())}</h1>
        <p>{words.log_line(evening)}</p>
      }
      :choices(_) => {
        <h1>"Practice"</h1>
        <p>"Flock after flock, with no stars and no hurry."</p>
      }
      :summary(practice) => {
        <h1>{words.score(practice.tally())}</h1>
        <p>"That’s the end of this practice."</p>
      }
      :flock(_) | :replay(_) => if screens.showing is some(showing) {
        <FlockHeadline showing={showing}/>
      }
    }
    if watching.is_paused { <p class="paused">"Paused"</p> }
  </hgroup>
}

view FlockHeadline(showing: Showing) {
  if showing.verdict is some(rescue) {
    <h1>{words.verdict_title(rescue)}</h1>
    <p>{words.verdict_detail(rescue, earns_stars: showing.earns_stars)}</p>
  } else {
    <h1>{showing.title}</h1>
    <p>{showing.briefing}</p>
  }
}
