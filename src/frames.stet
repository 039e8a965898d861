// Decides which of a sensor's files are sound frames.
import ./matching { Time }

// Why a file was rejected.
pub type Flaw = short | frozen | duplicate | unreadable

// Two files have equal fingerprints if, and only if, they have the same bytes.
pub data Fingerprint { size: Int, digest: [u8; 32] }

// A file whose name has a time. Its contents are none if it couldn't be read.
pub data Capture { name: Text, time: Time, contents: Fingerprint? }

pub data Frame { name: Text, time: Time, contents: Fingerprint }
pub data Reject { name: Text, time: Time, flaw: Flaw }

pub type RunLength = Int where it >= 2
pub data Standards { min_bytes: Size, frozen_run: RunLength }

// One sensor's files. Both lists are in order of time.
pub type Sifted { pub readonly sound: List<Frame>, pub readonly rejects: List<Reject> }
  claim are_in_order(@sound)

pub spec fn are_in_order(frames: [Frame]) -> Bool {
  every j in 0..frames.size {
    every i in 0..j { frames[i].time < frames[j].time }
  }
}

pub spec fn are_sorted(captures: [Capture]) -> Bool {
  every j in 0..captures.size {
    every i in 0..j { captures[i].time <= captures[j].time }
  }
}

spec fn is_from(frame: Frame, capture: Capture) -> Bool {
  frame.name == capture.name and frame.time == capture.time and capture.contents == frame.contents
}

// Runs are looked for among the files that have no other flaw, so that a short file in the middle
// of a freeze doesn't hide it.
pub fn sift(take captures: List<Capture>, standards: Standards) -> Sifted {
  claim every frame in result.sound { frame.contents.size >= standards.min_bytes }
  claim every frame in result.sound { (old captures).any(capture => is_from(frame, capture)) }
  claim result.sound.size + result.rejects.size == old captures.size

  captures.sort_by_int(capture => capture.time)
  var rejects = List<Reject>()
  whole = whole_frames(captures, standards.min_bytes, edit rejects)
  sound = live_frames(whole, standards.frozen_run, edit rejects)
  rejects.sort_by_int(reject => reject.time)
  Sifted { sound, rejects }
}

// Returns the files that are readable, long enough and alone at their time, and rejects the rest.
fn whole_frames(captures: [Capture], min_bytes: Size, edit rejects: List<Reject>) -> List<Frame> {
  proved require are_sorted(captures)
  claim are_in_order(result)
  claim every frame in result { frame.contents.size >= min_bytes }
  claim every frame in result { captures.any(capture => is_from(frame, capture)) }
  claim result.size + rejects.size == captures.size + old rejects.size

  var whole = List<Frame>()
  for at, capture in captures {
    Capture { name, time, .. } = capture
    shares_time = (at > 0 and captures[at - 1].time == time)
      or (at + 1 < captures.size and captures[at + 1].time == time)
    match capture.contents {
      none => rejects.push(Reject { name, time, flaw: :unreadable })
      some(contents) if contents.size < min_bytes =>
        rejects.push(Reject { name, time, flaw: :short })
      some(_) if shares_time => rejects.push(Reject { name, time, flaw: :duplicate })
      some(contents) => whole.push(Frame { name, time, contents })
    }
  }

  whole
}

// The frames at `start..end` all have the same contents.
spec fn is_run(frames: [Frame], start: Int, end: Int) -> Bool {
  0 <= start < end <= frames.size
    and every i in start..end { frames[i].contents == frames[start].contents }
}

// Returns the frames that aren't in a frozen run, and rejects the rest.
fn live_frames(frames: [Frame], frozen_run: RunLength, edit rejects: List<Reject>) -> List<Frame> {
  proved require are_in_order(frames)
  claim are_in_order(result)
  claim every frame in result { frames.has(frame) }
  claim result.size + rejects.size == frames.size + old rejects.size
  claim every start in 0..frames.size {
    every end in start + frozen_run..=frames.size {
      if is_run(frames, start, end) {
        every frame in result {
          not (frames[start].time <= frame.time <= frames[end - 1].time)
        }
      }
    }
  }

  frozen = find_frozen(frames, frozen_run)
  var live = List<Frame>()
  for at, frame in frames {
    if frozen[at] {
      rejects.push(Reject { name: frame.name, time: frame.time, flaw: :frozen })
    } else {
      live.push(frame)
    }
  }

  live
}

// Returns, for each frame, whether it's one of `frozen_run` or more identical frames in a row.
fn find_frozen(frames: [Frame], frozen_run: RunLength) -> List<Bool> {
  claim result.size == frames.size
  claim every start in 0..frames.size {
    every end in start + frozen_run..=frames.size {
      if is_run(frames, start, end) {
        every i in start..end { result[i] }
      }
    }
  }

  var frozen = List<Bool>()
  while frozen.size < frames.size {
    // Each pass begins at the start of a run.
    invariant frozen.size == 0
      or frozen.size == frames.size
      or frames[frozen.size - 1].contents != frames[frozen.size].contents

    start = frozen.size
    var end = start + 1
    while end < frames.size and frames[end].contents == frames[start].contents { end += 1 }

    frozen.grow_to(end, end - start >= frozen_run)
  }

  frozen
}
