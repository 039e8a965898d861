// Reads enough of each file in a sensor's folder to tell which are identical.
import cores
import io
import sha256 { Sha256 }
import ./frames { Capture, Fingerprint }
import ./names { FrameNames }

// Enough to tell almost any two live frames apart, in one read.
const sample_bytes = 4096

pub data Listing {
  captures: List<Capture>,
  ignored: Size,           // how many names have no time
  errors: List<io.Error>,  // one for each capture that couldn't be read
}

data Reading { name: Text, outcome: Outcome }
type Outcome = read(Fingerprint) | failed(io.Error)

// A file that can't be read is only noted.
//
// A drive can fill terabytes, so each file is first known by its size and a sample. Only files that
// have both in common with another are read in full.
pub fn list(folder: io.Folder, chosen: FrameNames) -> Listing {
  claim if succeeds {
    result.captures.size == chosen.timed.size
      and every at, capture in result.captures { (capture.name, capture.time) == chosen.timed[at] }
  }

  sampled = cores.map(chosen.timed, ((name, _)) => Reading { name, outcome: sample(folder, name) })

  var counts = Map<Fingerprint, Int>()
  for reading in sampled {
    if reading.outcome is :read(found) { counts.increment(found) }
  }

  outcomes = cores.map(sampled, reading => {
    if reading.outcome is :read(found) and found.size > sample_bytes and counts.get(found) != 1 {
      read_in_full(folder, reading.name, found)
    } else {
      reading.outcome
    }
  })

  var listing = Listing { captures: [], ignored: chosen.ignored, errors: [] }
  for at, (name, time) in chosen.timed {
    outcome = outcomes[at]
    contents = if outcome is :read(found) { found } else { none }
    listing.captures.push(Capture { name, time, contents })
    if outcome is :failed(error) { listing.errors.push(error) }
  }

  listing
}

fn sample(folder: io.Folder, name: Str) -> Outcome {
  :read(sample_of(folder.open(name))) catch error { :failed(error) }
}

// The sample is from the middle, since headers and padding are alike in every frame.
fn sample_of(file: io.File) -> Fingerprint {
  // `fail_if_changed` would cost every file a third system call, to find its size.
  before = file.stat()
  size = before.size
  length = min(size, sample_bytes)
  middle = file.read_exact((size - length) / 2, length) else fail file.error(:changed)
  if file.stat() != before { fail file.error(:changed) }
  Fingerprint { size, digest: sha256.sha256(middle) }
}

fn read_in_full(folder: io.Folder, name: Str, sampled: Fingerprint) -> Outcome {
  {
    file = folder.open(name)
    var hash = Sha256.new()
    file.fail_if_changed(() => {
      // With another sample, it might be a copy of a file that isn't being read in full.
      if sample_of(file) != sampled { fail file.error(:changed) }
      file.read_with(chunk => hash.add(chunk))
    })

    if hash.size() != sampled.size { fail file.error(:changed) }
    :read(Fingerprint { size: sampled.size, digest: hash.digest() })
  } catch error {
    :failed(error)
  }
}
