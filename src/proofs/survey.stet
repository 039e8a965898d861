// Lemmas that show that adding up the stretches counts each unit of usable time once.
part of survey

spec fn Survey.ends_at(self, stretch: Stretch, end: Int) -> Bool {
  (any s in 0..@sensors.size { @time(stretch.last, s) == end })
    and every s in 0..@sensors.size { @time(stretch.last, s) <= end }
}

spec fn Survey.starts_at(self, stretch: Stretch, start: Int) -> Bool {
  (any s in 0..@sensors.size { @time(stretch.first, s) == start })
    and every s in 0..@sensors.size { start <= @time(stretch.first, s) }
}

// Stretches begin and end in order, so only the one just before can overlap the start of this one.
proof fn adds_its_ticks(survey: Survey, at: Int, start: Int, end: Int, counted_to: Int) {
  all = survey.stretches

  require 0 <= at < all.size, survey.starts_at(all[at], start), survey.ends_at(all[at], end)
  require if at == 0 { counted_to == 0 } else { survey.ends_at(all[at - 1], counted_to) }
  require every i in 0..at {
    every s in 0..survey.sensors.size { survey.time(all[i].last, s) <= counted_to }
  }

  claim counted_to <= end
  claim survey.ticks_in(all[..at + 1], 1 << 63)
    == survey.ticks_in(all[..at], 1 << 63) + end - max(start, counted_to)

  earlier = all[..at]
  so_far = all[..at + 1]
  count_grows(
    1 << 63,
    max(start, counted_to),
    end,
    tick => earlier.any(stretch => survey.is_during(stretch, tick)),
    tick => so_far.any(stretch => survey.is_during(stretch, tick)),
  )
}

proof fn count_grows(
  until: Int,
  from: Int,
  to: Int,
  before: fn(Int) -> Bool,
  after: fn(Int) -> Bool,
) {
  require 0 <= until, 0 <= from <= to
  require every tick in 0..until {
    if from <= tick < to { after(tick) and not before(tick) } else { after(tick) == before(tick) }
  }

  claim range_list(0, until).count(after)
    == range_list(0, until).count(before) + min(to, until) - min(from, until)

  if until > 0 { count_grows(until - 1, from, to, before, after) }
}
