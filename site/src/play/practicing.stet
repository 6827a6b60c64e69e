// A practice, from its choices through its flocks to its summary, and the way back.
import ../rules/levels { Level }
import ../rules/practice { Choices, Practice }
import ../saves
import ../seeds { Seeds }
import ./screens { Screen }
import ./watching

pub var opened_from = Screen.title

// Opens the choices that were last started with, or fills in this plan.
pub fn open(plan: Level? = none) {
  last = saves.last_choices
  @opened_from = screens.current
  screens.show(:choices(Choices { ..last, plan: plan else last.plan }))
}

pub fn start(choices: Choices) {
  saves.keep_choices(choices)
  watching.start(:practice(Practice(choices, Seeds.draw())))
}

pub fn rescue(take practice: Practice, place: Int) {
  if practice.rescue(place, watching.time) { watching.show_verdict(:practice(practice)) }
}

pub fn go_on(take practice: Practice) {
  if practice.next_flock(Seeds.draw()) { watching.start(:practice(practice)) }
}

pub fn end() {
  if screens.current is :flock(:practice(practice)) | :replay(:practice(practice)) {
    screens.show(:summary(practice))
    watching.unpause()
  }
}

pub fn choose_again(choices: Choices) { screens.show(:choices(choices)) }

pub fn leave() {
  screens.show(@opened_from)

  // The first screen's main button would take the focus, and a second Enter could begin an evening.
  if screens.current is :title { Window.focus("practice") }
}
