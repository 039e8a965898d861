// Lemmas that tie the rules for rejecting a file to the sorted list that the code works on.
part of frames

proof fn order_is_ignored(a: [Capture], b: [Capture], standards: Standards) {
  require is_permutation(a, b)
  claim every capture in a {
    flaw_of(capture, a, standards) == flaw_of(capture, b, standards)
  }

  min_bytes = standards.min_bytes
  prove every c in a + b { first_flaw(c, a, min_bytes) == first_flaw(c, b, min_bytes) }
  prove every c in a {
    run_length(c, a, whole_among(a, min_bytes)) == run_length(c, b, whole_among(b, min_bytes))
  } by {
    runs_ignore_order(c, a, b, whole_among(a, min_bytes), whole_among(b, min_bytes))
  }
}

proof fn runs_ignore_order(
  capture: Capture,
  a: [Capture],
  b: [Capture],
  whole_a: [Capture],
  whole_b: [Capture],
) {
  require is_permutation(a, b), is_permutation(whole_a, whole_b)
  claim run_length(capture, a, whole_a) == run_length(capture, b, whole_b)

  count_same(
    b,
    other => is_in_run(capture, other, whole_a),
    other => is_in_run(capture, other, whole_b),
  )
}

// Once the files are sorted, one that shares its time shares it with a neighbor.
proof fn twins_are_neighbors(captures: [Capture], at: Int) {
  require are_sorted(captures), 0 <= at < captures.size

  time = captures[at].time
  claim (captures.count(other => other.time == time) > 1)
    == ((at > 0 and captures[at - 1].time == time)
      or (at + 1 < captures.size and captures[at + 1].time == time))
}

// If the whole files at `start..end` are alike, and those beside them differ, then their run is
// their copies in `captures[from..to]`, which are the files between those two.
proof fn run_is_counted(
  captures: [Capture],
  whole: [Capture],
  start: Int,
  end: Int,
  capture: Capture,
  from: Int,
  to: Int,
) {
  require 0 <= start < end <= whole.size, 0 <= from <= to <= captures.size
  require whole[start].time <= capture.time <= whole[end - 1].time
  require every j in 0..whole.size {
    every i in 0..j { whole[i].time < whole[j].time }
  }

  require every i in start..end { whole[i].contents == capture.contents }
  require start == 0 or whole[start - 1].contents != capture.contents
  require end == whole.size or whole[end].contents != capture.contents
  require every i, file in captures {
    (from <= i < to)
      == ((start == 0 or whole[start - 1].time < file.time)
        and (end == whole.size or file.time < whole[end].time))
  }

  claim run_length(capture, captures, whole)
    == captures[from..to].count(file => file.contents == capture.contents)
}

proof fn two_are_counted(captures: [Capture], i: Int, j: Int, f: fn(Capture) -> Bool) {
  require 0 <= i < j < captures.size, f(captures[i]), f(captures[j])
  claim captures.count(f) >= 2
}

proof fn repeat_is_separated(
  captures: [Capture],
  min_bytes: Int,
  capture: Capture,
  repeat: Capture,
) {
  whole = whole_among(captures, min_bytes)

  require captures.has(capture), first_flaw(capture, captures, min_bytes) is none
  require captures.has(repeat)
  require repeat.contents == capture.contents, repeat.time != capture.time
  require run_length(capture, captures, whole) < 2

  claim any between in captures {
    min(capture.time, repeat.time) < between.time < max(capture.time, repeat.time)
      and between.contents != capture.contents
      and first_flaw(between, captures, min_bytes) is none
  }

  whole_files_are_alone(captures, min_bytes)
  pair_is_counted(captures, capture, repeat, other => is_in_run(capture, other, whole))
}

proof fn range_is_in_run(
  captures: [Capture],
  min_bytes: Int,
  capture: Capture,
  from: Int,
  to: Int,
) {
  whole = whole_among(captures, min_bytes)

  require from <= capture.time <= to
  require every file in whole {
    if from <= file.time <= to {
      captures.any(other => other.time == file.time and other.contents == capture.contents)
    }
  }

  claim captures.count(file => from <= file.time <= to and file.contents == capture.contents)
    <= run_length(capture, captures, whole)

  whole_files_are_alone(captures, min_bytes)
}

proof fn whole_files_are_alone(captures: [Capture], min_bytes: Int) {
  claim every file in whole_among(captures, min_bytes) {
    every other in captures {
      if other.time == file.time { other == file }
    }
  }
}

proof fn pair_is_counted(captures: [Capture], a: Capture, b: Capture, f: fn(Capture) -> Bool) {
  claim if captures.has(a) and captures.has(b) and a != b and f(a) and f(b) {
    captures.count(f) >= 2
  }
}
