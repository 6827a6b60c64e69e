// What the page says about each round and each bird.
import ./rules/anatomy { Limb }
import ./rules/bird { Bird, Skill, degree }
import ./rules/evening { Evening, Rescue, most_stars }
import ./rules/levels { Level, RoundIndex, round_count }
import ./rules/practice { Tally }

pub const names: List<Text> = ["Ash", "Bay", "Cove", "Dune", "Ebb", "Fern"]

pub table round_title(index: RoundIndex) -> Str {
  0    => "Two bowed heads"
  1    => "The broken wing"
  2    => "Stiff legs"
  3    => "Mixed company"
  4    => "The limping chorus"
  5    => "Old hands"
  6    => "The last of the light"
  else => "Three points of light"
}

pub table briefing(index: RoundIndex) -> Str {
  0    => "Both carry their heads low. The actor looks up when it turns or dashes. Rescue the other."
  1    => "Each trails one wingtip. An actor flings both wings up when it turns or dashes."
  2    => "Each drags a straight leg. In a hurry, an actor picks up both feet."
  3    => "Leg, wing or neck? Work out what each bird favors, and then watch it turn and dash."
  4    => "Legs again. Some of these actors slip only in turns, and some only in dashes."
  5    => "These actors slip just once in a lap, and only tuck the trailing wing back in."
  6    => "Any joint, and one slip in a lap. Mark each actor as you catch it."
  else => "All that’s left of each bird is the joint that it favors. One of them stays stiff."
}

pub fn practice_title(limb: Limb?) -> Text { "Watch the {limb?.name else "joints"}" }

pub fn practice_briefing(plan: Level) -> Text {
  sign = match plan.limb {
    some(:leg) => "Look for a stiff leg that steps high."
    some(:wing) => "Look for a low wingtip that rises."
    some(:neck) => "Look for a low head that pops up."
    none => "Each favors a leg, a wing or its neck."
  }

  "{sign} An actor slips {how_often(plan.skill)}."
}

pub table how_often(skill: Skill) -> Str {
  :novice    => "in every turn and every dash"
  :practiced => "in every turn, or every dash"
  :master    => "just once in a lap"
}

pub fn score(tally: Tally) -> Text { "{tally.right} of {tally.decided} right" }

pub fn verdict_title(rescue: Rescue) -> Text {
  name = names[rescue.picked]
  if rescue.is_right() { "{name} really was hurt" } else { "{name} fooled you" }
}

pub fn verdict_detail(rescue: Rescue, earns_stars: Bool = true) -> Text {
  if not rescue.is_right() { return "It was {names[rescue.hurt]} who needed your help." }
  seconds = (rescue.watched / 1000).with_noun("second", "seconds")
  if not earns_stars { return "You saw it in {seconds}." }
  "You saw it in {seconds}, and earn {rescue.stars().with_noun("star", "stars")}."
}

pub fn finding(bird: Bird, name: Str) -> Text {
  if bird.is_hurt() { "{name} has a hurt {bird.favored.label}" } else { "{name} was acting" }
}

pub fn evidence(bird: Bird, name: Str) -> Text {
  limb = bird.favored.limb
  reached = bird.bend(bird.favored, bird.telltale()) / degree
  if bird.is_hurt() {
    return "Even in a {bird.strain.name}, when a sound {limb.name} reaches {limb.range}°, "
      + "{name}’s never goes past {reached}°."
  }

  seconds = (F64(bird.telltale()) / 1000.0).to_fixed(1)
  "In a {bird.strain.name} at {seconds} seconds, {name} forgot, and its {bird.favored.label} "
    + "reached {reached}°. A hurt one stops at {limb.limit}°."
}

pub table rank(stars: Int) -> Str {
  24      => "The plovers give up"
  19..=23 => "Head warden"
  13..=18 => "A sharp pair of eyes"
  7..=12  => "A promising volunteer"
  else    => "Fooled like a fox"
}

pub fn log_line(evening: Evening) -> Text {
  rescued = evening.rescues.count(rescue => rescue.is_right())
  "You rescued {rescued} of {round_count} hurt birds, and earned {evening.stars()} of {most_stars} stars."
}

pub table injury(limb: Limb) -> Str {
  :wing => "Trailing wing"
  :leg  => "Stiff leg"
  :neck => "Bowed neck"
}

pub table field_note(limb: Limb) -> Str {
  :wing => "One wingtip hangs far below the tail. Keep your eye on that dot in a turn or a dash: if it ever rises to the tail, it’s an act."
  :leg  => "One leg stays straight, and its foot skims the sand. Keep your eye on that foot in a turn or a dash: if it steps high, it’s an act."
  :neck => "The head hangs level with the breast. Keep your eye on the head in a turn or a dash: if it pops up, it’s an act."
}

pub const pivot_warning = "Every bird’s dots bunch together as it swings round to face you. That’s no slip: the moment to watch comes just after."
