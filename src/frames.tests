// What a generated file holds. `a` and `b` are pictures of the same size.
type Holding = a | b | stub | nothing_readable

fn fingerprint(holding: Holding) -> Fingerprint? {
  match holding {
    :a => Fingerprint { size: 10, digest: [1; 32] }
    :b => Fingerprint { size: 10, digest: [2; 32] }
    :stub => Fingerprint { size: 9, digest: [3; 32] }
    :nothing_readable => none
  }
}

// Returns each file's flaw, in the order given.
fn flaws_of(files: [(Time, Holding)], frozen_run: RunLength) -> List<Flaw?> {
  captures = List.filled_by(files.size, i => Capture {
    name: "{i}",
    time: files[i].0,
    contents: fingerprint(files[i].1),
  })

  sifted = sift(captures, Standards { min_bytes: 10, frozen_run })
  expect sifted.rejects.map(reject => reject.time).is_sorted()
  captures.map(capture => {
    flaw = sifted.rejects.first_where(reject => reject.name == capture.name)?.flaw
    expect sifted.sound.any(frame => frame.name == capture.name and frame.time == capture.time)
      == (flaw is none)
    flaw
  })
}

test "all of a frozen run is rejected, but not a frame that comes back later" {
  expect flaws_of([(1, :a), (2, :b), (3, :b), (4, :a)], 2) == [none, :frozen, :frozen, none]
}

test "a run that's too short to be frozen is kept" {
  expect flaws_of([(1, :a), (2, :a), (3, :b), (4, :b), (5, :b)], 3)
    == [none, none, :frozen, :frozen, :frozen]
}

test "a bad file doesn't hide a freeze" {
  expect flaws_of([(1, :a), (2, :stub), (3, :nothing_readable), (4, :a)], 2)
    == [:frozen, :short, :unreadable, :frozen]
}

test "runs go by time, and not by the order of the listing" {
  expect flaws_of([(10, :a), (100, :b), (9, :a)], 2) == [:frozen, none, :frozen]
}

test "files that share a time are both rejected" {
  expect flaws_of([(1, :a), (1, :b), (2, :a)], 3) == [:duplicate, :duplicate, none]
}

test "a duplicate counts toward a run, unless a different picture comes between" {
  expect flaws_of([(1, :a), (1, :b), (2, :a)], 2) == [:duplicate, :duplicate, :frozen]
  expect flaws_of([(1, :a), (2, :a), (2, :b), (3, :a)], 3)
    == [:frozen, :duplicate, :duplicate, :frozen]
  expect flaws_of([(1, :a), (1, :stub), (2, :b), (3, :a)], 2) == [:duplicate, :short, none, none]
}

type SmallTime = Int where 0 <= it <= 20
type SmallRun = Int where 2 <= it <= 4

test "sifting agrees with a plain model" (files: List<(SmallTime, Holding)>, frozen_run: SmallRun) {
  whole = files.filter(
    ((time, holding)) => holding is :a | :b and files.count(file => file.0 == time) == 1
  )
  expected: List<Flaw?> = files.map(((time, holding)) => {
    if holding == :nothing_readable { return some(Flaw.unreadable) }
    if holding == :stub { return some(Flaw.short) }
    if not whole.has((time, holding)) { return some(Flaw.duplicate) }

    // Its run is its copies that no different picture separates from it.
    run_length = files.count(
      ((other, held)) => held == holding
        and whole.all(
          between => between.1 == holding or not (min(time, other) <= between.0 <= max(time, other))
        )
    )
    if run_length >= frozen_run { some(Flaw.frozen) } else { none }
  })

  expect flaws_of(files.map(file => (Time(file.0), file.1)), frozen_run) == expected
}
