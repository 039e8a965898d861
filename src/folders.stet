// Lists a sensor's folder, and reads enough of each file to tell which are identical.
import cores
import io
import sha256 { Sha256 }
import ./frames { Capture, Fingerprint }
import ./matching { Time }
import ./names

// Enough to tell almost any two live frames apart, in one read.
const sample_bytes = 4096

pub data Listing {
  captures: List<Capture>,
  ignored: Size,           // how many names have no time
  errors: List<io.Error>,  // one for each capture that couldn't be read
}

data Reading { name: Text, time: Time, outcome: Outcome }
type Outcome = read(Fingerprint) | failed(io.Error)

// Fails if the folder can't be listed. A file that can't be read is only noted.
//
// A drive can fill terabytes, so each file is first known by its size and a sample. Only files that
// have both in common with another are read in full.
pub fn list(folder: io.Folder, extension: Str?) -> Listing {
  all_names = folder.list_names()
  timed = all_names.filter_map(name => (name, try names.capture_time(name, extension)))
  sampled =
    cores.map(timed, ((name, time)) => Reading { name, time, outcome: sample(folder, name) })

  var counts = Map<Fingerprint, Int>()
  for reading in sampled {
    if reading.outcome is :read(found) { counts.increment(found) }
  }

  readings = cores.map(sampled, reading => {
    if reading.outcome is :read(found) and found.size > sample_bytes and counts.get(found) != 1 {
      Reading { ..reading, outcome: read_in_full(folder, reading.name, found) }
    } else {
      reading
    }
  })

  var listing = Listing { captures: [], ignored: all_names.size - timed.size, errors: [] }
  for Reading { name, time, outcome } in readings {
    contents = if outcome is :read(found) { found } else { none }
    listing.captures.push(Capture { name, time, contents })
    if outcome is :failed(error) { listing.errors.push(error) }
  }

  listing
}

fn sample(folder: io.Folder, name: Str) -> Outcome {
  :read(sample_of(folder.open(name))) catch error { :failed(error) }
}

// The sample is from the middle, since headers and padding are alike in every frame.
fn sample_of(file: io.File) -> Fingerprint {
  // `fail_if_changed` would cost every file a third system call, to find its size.
  before = file.stat()
  size = before.size
  length = min(size, sample_bytes)
  middle = file.read_exact((size - length) / 2, length) else fail file.error(:changed)
  if file.stat() != before { fail file.error(:changed) }
  Fingerprint { size, digest: sha256.sha256(middle) }
}

fn read_in_full(folder: io.Folder, name: Str, sampled: Fingerprint) -> Outcome {
  {
    file = folder.open(name)
    var hash = Sha256.new()
    file.fail_if_changed(() => {
      // With another sample, it might be a copy of a file that isn't being read in full.
      if sample_of(file) != sampled { fail file.error(:changed) }
      file.read_with(chunk => hash.add(chunk))
    })

    if hash.size() != sampled.size { fail file.error(:changed) }
    :read(Fingerprint { size: sampled.size, digest: hash.digest() })
  } catch error {
    :failed(error)
  }
}
