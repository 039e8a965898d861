// Decides which of a sensor's files are sound frames.
import ./matching { Time }

part proofs/frames

// Why a file was rejected.
pub type Flaw = short | frozen | duplicate | unreadable

// Two files of one folder have equal fingerprints if, and only if, they have the same bytes. The
// digest may cover just enough to tell a file from the others there, so it means nothing elsewhere.
pub data Fingerprint { size: Int, digest: [u8; 32] }

// A file whose name has a time. Its contents are none if it couldn't be read.
pub data Capture { name: Text, time: Time, contents: Fingerprint? }

pub data Frame { name: Text, time: Time, contents: Fingerprint }
pub data Reject { name: Text, time: Time, flaw: Flaw }

pub type RunLength = Int where it >= 2
pub data Standards { min_bytes: Size, frozen_run: RunLength }

// One sensor's files. Both lists are in order of time.
pub type Sifted { pub readonly sound: List<Frame>, pub readonly rejects: List<Reject> }
  claim are_in_order(@sound) and are_sorted_rejects(@rejects)

pub spec fn are_in_order(frames: [Frame]) -> Bool {
  every j in 0..frames.size {
    every i in 0..j { frames[i].time < frames[j].time }
  }
}

pub spec fn are_sorted(captures: [Capture]) -> Bool {
  every j in 0..captures.size {
    every i in 0..j { captures[i].time <= captures[j].time }
  }
}

pub spec fn are_sorted_rejects(rejects: [Reject]) -> Bool {
  every j in 0..rejects.size {
    every i in 0..j { rejects[i].time <= rejects[j].time }
  }
}

spec fn is_reject_of(reject: Reject, capture: Capture, flaw: Flaw?) -> Bool {
  reject.name == capture.name and reject.time == capture.time and flaw == reject.flaw
}

spec fn is_from(frame: Frame, capture: Capture) -> Bool {
  frame.name == capture.name and frame.time == capture.time and capture.contents == frame.contents
}

// The rules for rejecting a file, over a listing that may be in any order.
spec fn flaw_of(capture: Capture, captures: [Capture], standards: Standards) -> Flaw? {
  if first_flaw(capture, captures, standards.min_bytes) is some(flaw) { return flaw }
  whole = whole_among(captures, standards.min_bytes)
  if run_length(capture, captures, whole) >= standards.frozen_run { :frozen } else { none }
}

// A file is whole if it has none of these flaws.
spec fn first_flaw(capture: Capture, captures: [Capture], min_bytes: Int) -> Flaw? {
  contents = capture.contents else return :unreadable
  if contents.size < min_bytes { return :short }
  if captures.count(other => other.time == capture.time) > 1 { :duplicate } else { none }
}

spec fn whole_among(captures: [Capture], min_bytes: Int) -> [Capture] {
  captures.filter(capture => first_flaw(capture, captures, min_bytes) is none)
}

// A file's run is its copies, whole or not, that no different whole file separates from it in time.
spec fn run_length(capture: Capture, captures: [Capture], whole: [Capture]) -> Int {
  captures.count(other => is_in_run(capture, other, whole))
}

spec fn is_in_run(capture: Capture, other: Capture, whole: [Capture]) -> Bool {
  other.contents == capture.contents and is_unchanged_until(capture, other.time, whole)
}

spec fn is_unchanged_until(capture: Capture, time: Int, whole: [Capture]) -> Bool {
  every between in whole {
    if min(capture.time, time) <= between.time <= max(capture.time, time) {
      between.contents == capture.contents
    }
  }
}

spec fn Frame.capture(self) -> Capture { Capture { name: @name, time: @time, contents: @contents } }

// Only a file with no other flaw can end a run, so that a short file in the middle of a freeze
// doesn't hide it. But every copy counts toward a run, so that a duplicate doesn't hide it either.
pub fn sift(take captures: List<Capture>, standards: Standards) -> Sifted {
  claim every frame in result.sound { frame.contents.size >= standards.min_bytes }
  claim every frame in result.sound { (old captures).any(capture => is_from(frame, capture)) }
  claim result.sound.size + result.rejects.size == old captures.size
  claim never panics
  claim terminates

  // A file is kept if, and only if, it has no flaw.
  spec listed = old captures
  claim every frame in result.sound { flaw_of(frame.capture(), listed, standards) is none }
  claim every capture in listed {
    if flaw_of(capture, listed, standards) is none {
      result.sound.any(frame => is_from(frame, capture))
    }
  }

  // Every other file is reported, and every flaw that's reported is true.
  claim every capture in listed {
    if flaw_of(capture, listed, standards) is some(flaw) {
      result.rejects.has(Reject { name: capture.name, time: capture.time, flaw })
    }
  }

  claim every reject in result.rejects {
    listed.any(capture => is_reject_of(reject, capture, flaw_of(capture, listed, standards)))
  }

  captures.sort_by_int(capture => capture.time)
  proof order_is_ignored(listed, captures, standards)
  var rejects = List<Reject>()
  whole = whole_frames(captures, standards.min_bytes, edit rejects)
  sound = live_frames(whole, captures, standards.frozen_run, edit rejects)
  prove every capture in captures {
    if flaw_of(capture, captures, standards) is none { sound.any(frame => is_from(frame, capture)) }
  } by {
    spec kept = whole.map(frame => frame.capture())
    if kept.find(capture) is some(at) { prove is_from(whole[at], capture) and sound.has(whole[at]) }
  }

  prove every capture in captures {
    if flaw_of(capture, captures, standards) is some(flaw) {
      rejects.has(Reject { name: capture.name, time: capture.time, flaw })
    }
  } by {
    spec kept = whole.map(frame => frame.capture())
    if kept.find(capture) is some(at) {
      prove is_from(whole[at], capture) and not sound.has(whole[at])
    }
  }

  rejects.sort_by_int(reject => reject.time)
  Sifted { sound, rejects }
}

// Returns the files that are readable, long enough and alone at their time, and rejects the rest.
fn whole_frames(captures: [Capture], min_bytes: Size, edit rejects: List<Reject>) -> List<Frame> {
  proved require are_sorted(captures)
  claim are_in_order(result)
  claim every frame in result { frame.contents.size >= min_bytes }
  claim every frame in result { captures.any(capture => is_from(frame, capture)) }
  claim result.size + rejects.size == captures.size + old rejects.size
  claim result.map(frame => frame.capture()) == whole_among(captures, min_bytes)
  claim every capture in captures {
    if first_flaw(capture, captures, min_bytes) is some(flaw) {
      rejects.has(Reject { name: capture.name, time: capture.time, flaw })
    }
  }

  claim every reject in rejects {
    (old rejects).has(reject)
      or captures.any(
        capture => is_reject_of(reject, capture, first_flaw(capture, captures, min_bytes))
      )
  }

  var whole = List<Frame>()
  for at, capture in captures {
    invariant whole.map(frame => frame.capture())
      == captures[..at].filter(each => first_flaw(each, captures, min_bytes) is none)

    proof twins_are_neighbors(captures, at)
    Capture { name, time, .. } = capture
    shares_time = (at > 0 and captures[at - 1].time == time)
      or (at + 1 < captures.size and captures[at + 1].time == time)
    match capture.contents {
      none => rejects.push(Reject { name, time, flaw: :unreadable })
      some(contents) if contents.size < min_bytes =>
        rejects.push(Reject { name, time, flaw: :short })
      some(_) if shares_time => rejects.push(Reject { name, time, flaw: :duplicate })
      some(contents) => whole.push(Frame { name, time, contents })
    }
  }

  whole
}

// Returns the frames that aren't in a frozen run, and rejects the rest.
fn live_frames(
  frames: [Frame],
  captures: [Capture],
  frozen_run: RunLength,
  edit rejects: List<Reject>,
) -> List<Frame> {
  proved require are_in_order(frames) and are_sorted(captures)
  claim are_in_order(result)
  claim every frame in result { frames.has(frame) }
  claim result.size + rejects.size == frames.size + old rejects.size

  spec whole = frames.map(frame => frame.capture())
  claim every frame in frames {
    result.has(frame) == (run_length(frame.capture(), captures, whole) < frozen_run)
  }

  claim every frame in frames {
    result.has(frame) or rejects.has(Reject { name: frame.name, time: frame.time, flaw: :frozen })
  }

  claim every reject in old rejects { rejects.has(reject) }
  claim every reject in rejects {
    (old rejects).has(reject)
      or frames.any(
        frame => is_reject_of(reject, frame.capture(), :frozen)
          and run_length(frame.capture(), captures, whole) >= frozen_run
      )
  }

  frozen = find_frozen(frames, captures, frozen_run)
  var live = List<Frame>()
  for at, frame in frames {
    if frozen[at] {
      rejects.push(Reject { name: frame.name, time: frame.time, flaw: :frozen })
    } else {
      live.push(frame)
    }
  }

  live
}

// Returns, for each frame, whether it's one of `frozen_run` or more identical files in a row.
fn find_frozen(frames: [Frame], captures: [Capture], frozen_run: RunLength) -> List<Bool> {
  proved require are_in_order(frames) and are_sorted(captures)
  spec whole = frames.map(frame => frame.capture())
  claim result.size == frames.size
  claim every i in 0..frames.size {
    result[i] == (run_length(whole[i], captures, whole) >= frozen_run)
  }

  var frozen = List<Bool>()
  while frozen.size < frames.size {
    // Each pass begins at the start of a run.
    invariant frozen.size == 0
      or frozen.size == frames.size
      or frames[frozen.size - 1].contents != frames[frozen.size].contents

    start = frozen.size
    var end = start + 1
    while end < frames.size and frames[end].contents == frames[start].contents { end += 1 }

    // The run is the copies among all the files between the different frames on either side.
    from = captures.partition_point(file => start > 0 and file.time <= frames[start - 1].time)
    to = captures.partition_point(file => end == frames.size or file.time < frames[end].time)
    length = captures[from..to].count(file => file.contents == frames[start].contents)
    prove every i in start..end { run_length(whole[i], captures, whole) == length } by {
      run_is_counted(captures, whole, start, end, whole[i], from, to)
    }

    frozen.grow_to(end, length >= frozen_run)
  }

  frozen
}

// The next four say what harm can't happen, without using the rules in `flaw_of`.

// A sensor that works loses nothing.
pub proof fn good_files_are_kept(captures: List<Capture>, standards: Standards) {
  require every capture in captures {
    capture.contents is some(contents) and contents.size >= standards.min_bytes
  }

  require every j in 0..captures.size {
    every i in 0..j {
      captures[i].time != captures[j].time and captures[i].contents != captures[j].contents
    }
  }

  claim every capture in captures {
    sift(captures, standards).sound.any(frame => is_from(frame, capture))
  }

  prove every at in 0..captures.size { flaw_of(captures[at], captures, standards) is none }
}

// There is never a doubt about which file a sound frame's time stands for.
pub proof fn shared_times_are_rejected(
  captures: List<Capture>,
  standards: Standards,
  i: Int,
  j: Int,
) {
  require 0 <= i < j < captures.size, captures[i].time == captures[j].time
  claim every frame in sift(captures, standards).sound { frame.time != captures[i].time }

  time = captures[i].time
  two_are_counted(captures, i, j, other => other.time == time)
}

// By default, a stuck picture never passes for driving: if a file repeats a sound frame, a
// different picture was taken between the two.
pub proof fn repeats_are_rejected(
  captures: List<Capture>,
  standards: Standards,
  frame: Frame,
  repeat: Capture,
) {
  require standards.frozen_run == 2, sift(captures, standards).sound.has(frame)
  require captures.has(repeat), repeat.contents == frame.contents, repeat.time != frame.time
  claim any between in captures {
    min(frame.time, repeat.time) < between.time < max(frame.time, repeat.time)
      and between.contents is some(contents)
      and contents != frame.contents
      and contents.size >= standards.min_bytes
  }

  capture = frame.capture()
  repeat_is_separated(captures, standards.min_bytes, capture, repeat)
}

// The same goes for any run length, and whatever other files share the frames' times. If a picture
// is there whenever a full-sized file was written in `from..=to`, only a short run of it is sound.
pub proof fn long_freezes_are_rejected(
  captures: List<Capture>,
  standards: Standards,
  frame: Frame,
  from: Int,
  to: Int,
) {
  require sift(captures, standards).sound.has(frame), from <= frame.time <= to
  require every file in captures {
    if from <= file.time <= to
        and file.contents is some(held)
        and held.size >= standards.min_bytes {
      captures.any(other => other.time == file.time and other.contents == frame.contents)
    }
  }

  claim captures.count(file => from <= file.time <= to and file.contents == frame.contents)
    < standards.frozen_run

  range_is_in_run(captures, standards.min_bytes, frame.capture(), from, to)
}
