// Beach 7, in round 2, after Bay was rescued in round 1.
const bay = Rescue { picked: 1, hurt: 1, watched: 2000 }
const sound = Kept { beach: 7, index: 1, rescues: [bay], time: 30_000, marked: Set.of([0]) }

test "a kept evening is offered with no link or its own, and not with another beach's" {
  expect sound.offer(none)?.stars() == 3 and sound.offer(7)?.stars() == 3
  expect sound.offer(9) is none
}

test "an impossible evening isn't offered" {
  impossible = each(
    Kept { ..sound, index: 7, rescues: List.filled(9, bay) },
    Kept { ..sound, rescues: [] },
    Kept { ..sound, index: 2 },
    Kept { ..sound, index: 0, rescues: [bay, Rescue { ..bay, hurt: 2 }] },
    Kept { ..sound, rescues: [Rescue { ..bay, picked: 2 }] },
    Kept { ..sound, rescues: [Rescue { ..bay, picked: -1 }] },
    Kept { ..sound, rescues: [Rescue { ..bay, picked: 0, hurt: 0 }] },
    Kept { ..sound, rescues: [Rescue { ..bay, watched: -1 }] },
    Kept { ..sound, index: 0, time: 1999 },
    Kept { ..sound, time: -1 },
    Kept { ..sound, time: Int.max_value() },
    Kept { ..sound, marked: Set.of([3]) },
    Kept { ..sound, marked: Set.of([-1]) },
  )
  expect impossible.offer(none) is none
}

test "at each step of an evening, its text reads back as the same evening" (
  beach: Int,
  picks: List<(u8, u32)>,
) {
  var evening = Evening(beach)
  for (pick, time) in picks {
    place = pick % evening.round.birds.size
    if not evening.rescue(place, time) and not evening.next_round() { break }
    text = json.encode(Kept.of(evening, time, Set.of([Int(place)])))
    kept = json.decode<Kept>(text)
    expect kept.offer(none) == evening and kept.time == time and kept.marked == Set.of([Int(place)])
    expect json.try_decode<Kept>(text.first_bytes(text.size / 2)) is none
  }
}
