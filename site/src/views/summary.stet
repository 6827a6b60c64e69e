// The end of a practice: how the warden did with each kind of joint, and with how few dots.
import ../play/practicing
import ../rules/anatomy { Limb }
import ../rules/practice { Practice }
import ../words

pub view Summary(practice: Practice) {
  <section class="summary" aria-label="Summary">
    if practice.attempts.is_empty() {
      <p>"No flock was decided."</p>
    } else {
      <h2>"By the joint of the bird that you picked"</h2>
      <dl>
        for limb in Limb.all {
          tally = practice.tally(limb: limb)
          if tally.decided > 0 {
            <div><dt>{limb.name}</dt><dd>"{tally.right} of {tally.decided}"</dd></div>
          }
        }
      </dl>
    }
    if practice.best_dots() is some(dots) {
      <p>"Fewest dots with two right in a row: " <strong>"{dots}"</strong></p>
    }
    <div class="row">
      <button class="primary" on.click={practicing.choose_again(practice.choices)}>
        "Practice again"
      </button>
      <button class="ghost" on.click={practicing.leave()}>"Done"</button>
    </div>
  </section>
}
