// Lemmas that tie the rules for rejecting a file to the sorted list that the code works on.
part of frames

proof fn order_is_ignored(a: [Capture], b: [Capture], standards: Standards) {
  require is_permutation(a, b)
  claim every capture in a {
    flaw_of(capture, a, standards) == flaw_of(capture, b, standards)
  }

  min_bytes = standards.min_bytes
  prove every c in a + b { first_flaw(c, a, min_bytes) == first_flaw(c, b, min_bytes) }
  prove every c in a {
    run_length(c, whole_among(a, min_bytes)) == run_length(c, whole_among(b, min_bytes))
  } by {
    runs_ignore_order(c, whole_among(a, min_bytes), whole_among(b, min_bytes))
  }
}

proof fn runs_ignore_order(capture: Capture, a: [Capture], b: [Capture]) {
  require is_permutation(a, b)
  claim run_length(capture, a) == run_length(capture, b)

  count_same(
    b,
    other => is_unchanged_until(capture, other.time, a),
    other => is_unchanged_until(capture, other.time, b),
  )
}

// Once the files are sorted, one that shares its time shares it with a neighbor.
proof fn twins_are_neighbors(captures: [Capture], at: Int) {
  require are_sorted(captures), 0 <= at < captures.size

  time = captures[at].time
  claim (captures.count(other => other.time == time) > 1)
    == ((at > 0 and captures[at - 1].time == time)
      or (at + 1 < captures.size and captures[at + 1].time == time))
}

// If `start..end` is a run that can't be made longer, it's the run of each file in it.
proof fn run_is_counted(whole: [Capture], start: Int, end: Int, at: Int) {
  require 0 <= start <= at < end <= whole.size
  require every j in 0..whole.size {
    every i in 0..j { whole[i].time < whole[j].time }
  }

  require every i in start..end { whole[i].contents == whole[at].contents }
  require start == 0 or whole[start - 1].contents != whole[at].contents
  require end == whole.size or whole[end].contents != whole[at].contents
  claim run_length(whole[at], whole) == end - start

  capture = whole[at]
  count_is_width(whole, start, end, other => is_unchanged_until(capture, other.time, whole))
}

proof fn count_is_width(captures: [Capture], start: Int, end: Int, f: fn(Capture) -> Bool) {
  require 0 <= start <= end
  require every i in 0..captures.size { f(captures[i]) == (start <= i < end) }
  claim captures.count(f) == min(end, captures.size) - min(start, captures.size)
}

proof fn two_are_counted(captures: [Capture], i: Int, j: Int, f: fn(Capture) -> Bool) {
  require 0 <= i < j < captures.size, f(captures[i]), f(captures[j])
  claim captures.count(f) >= 2
}

proof fn unique_is_sound(captures: [Capture], at: Int, standards: Standards) {
  require 0 <= at < captures.size
  require every capture in captures {
    capture.contents is some(contents) and contents.size >= standards.min_bytes
  }

  require every j in 0..captures.size {
    every i in 0..j {
      captures[i].time != captures[j].time and captures[i].contents != captures[j].contents
    }
  }

  claim flaw_of(captures[at], captures, standards) is none

  min_bytes = standards.min_bytes
  prove every i in 0..captures.size { first_flaw(captures[i], captures, min_bytes) is none }

  filter_all(captures, c => first_flaw(c, captures, min_bytes) is none)
}

proof fn repeat_is_separated(
  captures: [Capture],
  min_bytes: Int,
  capture: Capture,
  repeat: Capture,
) {
  whole = whole_among(captures, min_bytes)

  require captures.has(capture), first_flaw(capture, captures, min_bytes) is none
  require captures.has(repeat), first_flaw(repeat, captures, min_bytes) is none
  require repeat.contents == capture.contents, repeat.time != capture.time
  require run_length(capture, whole) < 2

  claim any between in captures {
    min(capture.time, repeat.time) < between.time < max(capture.time, repeat.time)
      and between.contents != capture.contents
      and first_flaw(between, captures, min_bytes) is none
  }

  prove every other in captures {
    if other.time == capture.time { other == capture }
  } by {
    pair_is_counted(captures, capture, other, each => each.time == capture.time)
  }

  pair_is_counted(whole, capture, repeat, other => is_unchanged_until(capture, other.time, whole))
}

proof fn pair_is_counted(captures: [Capture], a: Capture, b: Capture, f: fn(Capture) -> Bool) {
  claim if captures.has(a) and captures.has(b) and a != b and f(a) and f(b) {
    captures.count(f) >= 2
  }
}
