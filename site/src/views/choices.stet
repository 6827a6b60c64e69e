// What to practice. Nothing is saved until Start is pressed.
import ../play/practicing
import ../rules/anatomy { Limb, fewest_dots, most_dots }
import ../rules/bird { Skill }
import ../rules/levels { largest_flock }
import ../rules/practice { Choices }
import ../words

pub view PracticeChoices(first: Choices) {
  var choices = first

  <form class="practice-choices" aria-label="Practice" on.submit={practicing.start(@choices)}>
    <div class="flock-plan">
      <label>
        "Joint"
        <select value={edit @choices.plan.limb}>
          for limb in Limb.all { <option value={limb.name}>{limb.name}</option> }
          <option value="">"any"</option>
        </select>
      </label>
      <label>
        "Birds"
        <select value={edit @choices.plan.birds}>
          for count in 2..=largest_flock { <option value="{count}">"{count}"</option> }
        </select>
      </label>
      <label>
        "Dots"
        <select value={edit @choices.plan.dots}>
          for count in fewest_dots..=most_dots { <option value="{count}">"{count}"</option> }
        </select>
      </label>
      <label class="option">
        <input type="checkbox" role="switch" checked={edit @choices.dots_follow}/>
        "Dots follow my progress"
      </label>
      <label class="option">
        <input type="checkbox" role="switch" checked={edit @choices.has_grass}/>
        "Tall grass"
      </label>
    </div>
    <fieldset>
      <legend>"Actors"</legend>
      for skill in Skill.all {
        <label>
          <input
            type="radio"
            name="skill"
            checked={@choices.plan.skill == skill}
            on.change={@choices.plan.skill = skill}
          />
          <span>{skill.name} " " <small>"slips {words.how_often(skill)}"</small></span>
        </label>
      }
    </fieldset>
    <div class="row">
      <button class="primary">"Start"</button>
      <button type="button" class="ghost" on.click={practicing.leave()}>"Back"</button>
    </div>
  </form>
}
