// The field guide: a hurt bird and an actor in step with each other, so that only the slip differs.
import icons { Icon }
import widgets/dialog
import widgets/shortcuts { KeyCaps }
import widgets/tabs
import ../figure/pose { Pose }
import ../frames { Frames }
import ../paint/close_up { paint_close_up }
import ../rules/anatomy { Dot, Joint }
import ../rules/bird { Bird, Role, degree }
import ../rules/routine { demonstration }
import ../words
import ./animation { Animation }
import ./fader { Fader }

pub view Guide(on.close) {
  var joint = Joint.right_wing
  var feather_percent = 50
  var time = 0
  live plumage = F64(@feather_percent) / 100.0

  task keep_time {
    restart on @joint

    @time = 0
    var frames = Frames()
    loop {
      gap = await frames.next()
      @time += gap
    }
  }

  <dialog.Dialog class="guide" aria-label="Field guide" on.close={on.close()}>
    <div class="row">
      <h2>"Field guide"</h2>
      <button class="ghost icon end" aria-label="Close" on.click={on.close()}>
        <Icon name={icons.x}/>
      </button>
    </div>
    <tabs.Tabs
      id="joints"
      aria-label="Injury"
      items={[Joint.right_wing, Joint.right_leg, Joint.neck]}
      selected={@joint}
      on.select={@joint = value}
    >
      view label(choice) { {words.injury(choice.limb)} }
    </tabs.Tabs>
    <tabs.Panel id="joints" class="lesson">
      <div class="advice">
        <p>{words.field_note(@joint.limb)}</p>
        <p class="warning">{words.pivot_warning}</p>
      </div>
      <div class="pair">
        <Specimen kind={:hurt} joint={@joint} time={@time} plumage={@plumage}/>
        <Specimen kind={:actor(:novice)} joint={@joint} time={@time} plumage={@plumage}/>
      </div>
    </tabs.Panel>
    <Fader percent={edit @feather_percent}/>
    <p class="keys wide-only">
      "In a round, a bird’s initial such as " <KeyCaps keys="a"/> " marks it as acting, "
      <KeyCaps keys="shift+a"/> " rescues it, and " <KeyCaps keys="p"/> " pauses."
    </p>
  </dialog.Dialog>
}

view Specimen(kind: Role, joint: Joint, time: Int, plumage: F64) {
  live bird = Bird { role: kind, favored: joint, strain: :dash, routine: demonstration }
  live is_slipping = @bird.bend(joint, time) > joint.limb.limit * degree

  <figure>
    <div><Animation on.frame={paint_close_up(value, Pose(@bird, time), Dot.all, plumage)}/></div>
    <figcaption class.slipping={@is_slipping}>
      if @bird.is_hurt() { "Hurt" } else if @is_slipping { "There’s the slip" } else { "Acting" }
    </figcaption>
  </figure>
}
