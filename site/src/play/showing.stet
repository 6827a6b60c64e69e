// All that the views need of a flock, so that they needn't ask what it belongs to.
import ../figure/grass { Tuft }
import ../rules/evening { Evening, Rescue }
import ../rules/levels { round_count }
import ../rules/practice { Practice }
import ../rules/round { Round }
import ../words

pub data Showing {
  round: Round,
  tufts: List<Tuft>,
  verdict: Rescue?,
  title: Text,  // This and the briefing are the headline until there's a verdict.
  briefing: Text,
  label: Text,  // This and the score are in the top bar.
  score: Text,
  onward: Text,  // This is the button that leaves the replay.
  earns_stars: Bool,
  can_be_ended: Bool,
}

pub fn Showing.of_evening(evening: Evening) -> Showing {
  Showing {
    round: evening.round,
    tufts: [],
    verdict: evening.verdict(),
    title: words.round_title(evening.index),
    briefing: words.briefing(evening.index),
    label: "Round {evening.index + 1} of {round_count}",
    score: evening.stars().with_noun("star", "stars"),
    onward: if evening.is_over() { "See your log" } else { "Next round" },
    earns_stars: true,
    can_be_ended: false,
  }
}

pub fn Showing.of_practice(practice: Practice) -> Showing {
  Showing {
    round: practice.round,
    tufts: practice.tufts,
    verdict: practice.verdict(),
    title: words.practice_title(practice.choices.plan.limb),
    briefing: words.practice_briefing(practice.choices.plan),
    label: "Practice",
    score: words.score(practice.tally()),
    onward: "Next flock",
    earns_stars: false,
    can_be_ended: true,
  }
}
