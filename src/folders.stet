// Reads enough of each file in a sensor's folder to tell which are identical.
import cores
import io
import sha256 { Sha256 }
import system { FileTime }
import ./frames { Capture, Fingerprint }
import ./names { FrameNames }

// Enough to tell almost any two live frames apart, in one read.
const sample_bytes = 4096

// A file that looks like another is read this far from its start, and then `growth` times as far
// with each further part.
const first_part_bytes = 8192
const growth = 4

pub data Listing {
  captures: List<Capture>,
  ignored: Size,           // how many names have no time
  errors: List<io.Error>,  // one for each capture that couldn't be read
}

// It leaves out the inode, which on some disks can differ each time that a file is opened.
data Sample { size: Int, modified: FileTime, digest: [u8; 32] }

// What's known of a file so far. The digest covers its sample, and its bytes before `read_to`.
data Reading { sample: Sample, read_to: Int, digest: [u8; 32] }
type Outcome = read(Reading) | failed(io.Error)

fn Reading.fingerprint(self) -> Fingerprint { Fingerprint { size: @sample.size, digest: @digest } }

// How many files have had each fingerprint, while they still had more to read. The cores share it,
// so that most files of a frozen run are read to their end without being opened again.
type Tally { counts: Map<Fingerprint, Int> = Map() }

fn Tally.add(edit self, reading: Reading) {
  if reading.read_to < reading.sample.size { @counts.increment(reading.fingerprint()) }
}

// The file has more to read, and another is the same so far.
fn Tally.needs_more(self, reading: Reading) -> Bool {
  @counts.get(reading.fingerprint()) is some(count) and count > 1
}

locked port Seen = Tally { add, needs_more }

// A file that can't be read is only noted.
pub fn list(folder: io.Folder, chosen: FrameNames) -> Listing {
  claim if succeeds {
    result.captures.size == chosen.timed.size and every at, capture in result.captures {
      capture.name == chosen.timed[at].name and capture.time == chosen.timed[at].time
    }
  }

  outcomes = tell_apart(folder, chosen)
  var listing = Listing { captures: [], ignored: chosen.ignored, errors: [] }
  for at, frame in chosen.timed {
    outcome = outcomes[at]
    contents = if outcome is :read(reading) { reading.fingerprint() } else { none }
    listing.captures.push(Capture { name: frame.name, time: frame.time, contents })
    if outcome is :failed(error) { listing.errors.push(error) }
  }

  listing
}

// A drive can fill terabytes, so each file is first known by its size and a sample. Files that have
// both in common with another are read further, each only until no other is like it.
fn tell_apart(folder: io.Folder, chosen: FrameNames) -> List<Outcome> {
  var outcomes = cores.map(chosen.timed, frame => start_reading(folder, frame.name))
  with Seen = Tally {} {
    for outcome in outcomes {
      if outcome is :read(reading) { Seen.add(reading) }
    }

    // A file that gets ahead of its copies stops too soon, so every round looks at them all again.
    loop {
      var alike = List<(Int, Reading)>()
      for at, outcome in outcomes {
        if outcome is :read(reading) and Seen.needs_more(reading) { alike.push((at, reading)) }
      }

      if alike.is_empty() { break }
      further =
        cores.map(alike, ((at, reading)) => read_further(folder, chosen.timed[at].name, reading))
      for i, (at, _) in alike { outcomes[at] = further[i] }
    }
  }

  outcomes
}

fn start_reading(folder: io.Folder, name: Str) -> Outcome {
  sample = sample_of(folder.open(name)) catch error { return :failed(error) }
  read_to = if sample.size <= sample_bytes { sample.size } else { 0 }
  :read(Reading { sample, read_to, digest: sample.digest })
}

// The sample is from the middle, since headers are alike in every frame.
fn sample_of(file: io.File) -> Sample {
  // `fail_if_changed` would cost every file a third system call, to find its size.
  before = file.stat()
  size = before.size
  length = min(size, sample_bytes)
  middle = file.read_exact((size - length) / 2, length) else fail file.error(:changed)
  if file.stat() != before { fail file.error(:changed) }
  Sample { size, modified: before.modified, digest: sha256.sha256(middle) }
}

fn read_further(folder: io.Folder, name: Str, take reading: Reading) -> Outcome {
  {
    file = folder.open(name)
    while Seen.needs_more(reading) {
      reading.add_part(file)
      Seen.add(reading)
    }

    // This comes last, to notice a change while the file was open as well as one before.
    if sample_of(file) != reading.sample { fail file.error(:changed) }
    :read(reading)
  } catch error {
    :failed(error)
  }
}

fn Reading.add_part(edit self, file: io.File) {
  length = min(max(@read_to * growth, first_part_bytes), @sample.size) - @read_to
  var part = Sha256.new()
  file.read_with(at: @read_to, max_bytes: length, chunk => part.add(chunk))
  if part.size() != length { fail file.error(:changed) }

  @read_to += length
  @digest = sha256.sha256(concat([@digest, part.digest()]))
}
