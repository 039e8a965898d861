// Terms and lemmas that show that giving way comes to an end, with sets that are allowed.
part of anchors

// The plain sets are allowed, and each of the draft's has a frame of every sensor.
spec fn Draft.is_valid(self) -> Bool {
  @timelines.size > 0
    and are_in_order(@timelines)
    and is_matching(@timelines, @plain, @tolerance)
    and @sets.size == @plain.size
    and every set in @sets {
      set.size == @timelines.size and every s in 0..set.size { 0 <= set[s] < @timelines[s].size }
    }
}

// The set at `at` breaks no rule, by itself or with the set before it.
spec fn keeps_the_rules_at(
  timelines: [Timeline],
  sets: [FrameSet],
  at: Int,
  tolerance: Span,
) -> Bool {
  is_matched(timelines, sets[at], tolerance) and (at == 0 or is_before(sets[at - 1], sets[at]))
}

// The move takes a frame of `from` toward its position in `to`, and not past it.
spec fn Move.leads(self, from: [FrameSet], to: [FrameSet]) -> Bool {
  0 <= @set < from.size
    and 0 <= @sensor < from[@set].size
    and (from[@set][@sensor] < @to <= to[@set][@sensor]
      or to[@set][@sensor] <= @to < from[@set][@sensor])
}

spec fn steps_in(a: [Int], b: [Int]) -> Int {
  claim result >= 0

  range_list(0, min(a.size, b.size)).sum(s => (a[s] - b[s]).abs())
}

// How many moves of one frame by one position it takes to turn `a` into `b`.
spec fn steps_between(a: [FrameSet], b: [FrameSet]) -> Int {
  claim result >= 0

  range_list(0, min(a.size, b.size)).sum(i => steps_in(a[i], b[i]))
}

proof fn move_takes_a_step(before: [FrameSet], after: [FrameSet], plain: [FrameSet], move: Move) {
  require before.size == plain.size, after.size == plain.size, 0 <= move.set < plain.size
  require before[move.set].size == plain[move.set].size, move.leads(before, plain)
  require after[move.set] == before[move.set].with_item_at(move.sensor, move.to)
  require every i in 0..plain.size { i == move.set or after[i] == before[i] }
  claim steps_between(after, plain) < steps_between(before, plain)

  goal = plain[move.set]
  sum_differs_at(
    range_list(0, goal.size),
    move.sensor,
    s => (before[move.set][s] - goal[s]).abs(),
    s => (after[move.set][s] - goal[s]).abs(),
  )
  sum_differs_at(
    range_list(0, plain.size),
    move.set,
    i => steps_in(before[i], plain[i]),
    i => steps_in(after[i], plain[i]),
  )
}

proof fn neighbors_give_order(sets: [FrameSet], until: Int) {
  require 0 <= until <= sets.size, every i in 1..sets.size { is_before(sets[i - 1], sets[i]) }
  claim every j in 0..until {
    every i in 0..j { is_before(sets[i], sets[j]) }
  }

  if until > 0 { neighbors_give_order(sets, until - 1) }
}

proof fn nearest_are_unique(
  timelines: [Timeline],
  a: [FrameSet],
  b: [FrameSet],
  plain: [FrameSet],
  anchor: Int,
) {
  require 0 <= anchor < timelines.size
  require every set in plain {
    anchor < set.size and 0 <= set[anchor] < timelines[anchor].size
  }

  require are_nearest(timelines, a, plain, anchor), are_nearest(timelines, b, plain, anchor)
  claim a == b
}
