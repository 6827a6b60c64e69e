const routine = Routine {
  out: Crossing { dash_at: 1, peck_at: 3 },
  back: Crossing { dash_at: 2, peck_at: 0 },
}

test "a lap is two crossings, each ending in a turn" {
  moves = List.filled_by(11, beat => routine.move(beat * 1200))
  expect moves == [:walk, :dash, :walk, :peck, :turn, :peck, :walk, :dash, :walk, :turn, :walk]
}

test "a bird is side-on except while it pivots" {
  expect routine.heading(4799) == :rightward
  expect routine.heading(4800) is none and routine.heading(5299) is none
  expect routine.heading(5300) == :leftward and routine.heading(10_799) == :leftward
  expect routine.heading(10_800) is none
  expect routine.heading(11_300) == :rightward
}

test "a move that a head start skips comes round in the same lap" {
  late = Routine { ..routine, head_start: 2000 }
  expect late.move(0) == :dash and late.phase(0) == 800
  expect late.time_of(1, 700) == 11_900
}
