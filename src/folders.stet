// Reads enough of each file in a sensor's folder to tell which are identical.
import cores
import io
import sha256 { Sha256 }
import system { FileTime }
import ./frames { Capture, Fingerprint }
import ./names { FrameName }

// Enough to tell almost any two live frames apart, in one read.
const sample_bytes = 4096

// A file that looks like another is read this far from its start, and then `growth` times as far
// with each further part.
const first_part_bytes = 8192
const growth = 4

// `errors` has one for each capture that couldn't be read.
pub data FilesRead { captures: List<Capture>, errors: List<io.Error> }

// It leaves out the inode, which on some disks can differ each time that a file is opened.
data Sample { size: Int, modified: FileTime, digest: [u8; 32] }

// What's known of a file so far. The digest covers its sample, and its bytes before `read_to`.
data Reading { sample: Sample, read_to: Int, digest: [u8; 32] }
type Outcome = read(Reading) | failed(io.Error)

fn Reading.is_finished(self) -> Bool { @read_to == @sample.size }

// Two readings have the same likeness if they've got equally far, and found no difference yet.
data Likeness { size: Int, digest: [u8; 32] }

fn Reading.likeness(self) -> Likeness { Likeness { size: @sample.size, digest: @digest } }

// How many files have had each likeness, while they still had more to read. The cores share it, so
// that most files of a frozen run are read to their end without being opened again.
type Tally { counts: Map<Likeness, Int> = Map() }

// A finished file's count is never looked up, so it's left out to save time and memory.
fn Tally.add_if_unfinished(edit self, reading: Reading) {
  if not reading.is_finished() { @counts.increment(reading.likeness()) }
}

// The file has more to read, and another is the same so far.
fn Tally.needs_more(self, reading: Reading) -> Bool {
  not reading.is_finished() and @counts.get(reading.likeness()) is some(count) and count > 1
}

locked port Seen = Tally { add_if_unfinished, needs_more }

// Finds the fingerprint of each of the chosen files. One that can't be read is only noted.
pub fn read_files(folder: io.Folder, chosen: [FrameName]) -> FilesRead {
  claim if succeeds {
    result.captures.size == chosen.size and every at, capture in result.captures {
      capture.name == chosen[at].name and capture.time == chosen[at].time
    }
  }

  outcomes = tell_apart(folder, chosen)
  var files = FilesRead { captures: [], errors: [] }
  for at, frame in chosen {
    outcome = outcomes[at]

    // A file may be only partly read. `tell_apart` says why its digest is a fingerprint by now.
    contents = if outcome is :read(reading) {
      Fingerprint { size: reading.sample.size, digest: reading.digest }
    } else {
      none
    }

    files.captures.push(Capture { name: frame.name, time: frame.time, contents })
    if outcome is :failed(error) { files.errors.push(error) }
  }

  files
}

// A drive can fill terabytes, so each file is first known by its size and a sample. Files that have
// both in common with another are read further, each only until no other is like it.
//
// When it returns, two readings have the same size and digest just if their files are identical:
// - Identical files go through the same likenesses. No count ever falls, so neither can be left at
//   one that the other has reached, and both are read to the end.
// - Files that are left with the same likeness are finished, or they would still need more. So
//   their digests cover every byte.
fn tell_apart(folder: io.Folder, chosen: [FrameName]) -> List<Outcome> {
  var outcomes = cores.map(chosen, frame => start_reading(folder, frame.name))
  with Seen = Tally {} {
    for outcome in outcomes {
      if outcome is :read(reading) { Seen.add_if_unfinished(reading) }
    }

    // A file that gets ahead of its copies stops too soon, so every round looks at them all again.
    loop {
      var alike = List<(Int, Reading)>()
      for at, outcome in outcomes {
        if outcome is :read(reading) and Seen.needs_more(reading) { alike.push((at, reading)) }
      }

      if alike.is_empty() { break }
      further = cores.map(alike, ((at, reading)) => read_further(folder, chosen[at].name, reading))
      for i, (at, _) in alike { outcomes[at] = further[i] }
    }
  }

  outcomes
}

fn start_reading(folder: io.Folder, name: Str) -> Outcome {
  sample = sample_of(folder.open(name)) catch error { return :failed(error) }
  read_to = if sample.size <= sample_bytes { sample.size } else { 0 }
  :read(Reading { sample, read_to, digest: sample.digest })
}

// The sample is from the middle, since headers are alike in every frame.
fn sample_of(file: io.File) -> Sample {
  // `fail_if_changed` would cost every file a third system call, to find its size.
  before = file.stat()
  size = before.size
  length = min(size, sample_bytes)
  middle = file.read_exact((size - length) / 2, length) else fail file.error(:changed)
  if file.stat() != before { fail file.error(:changed) }
  Sample { size, modified: before.modified, digest: sha256.sha256(middle) }
}

fn read_further(folder: io.Folder, name: Str, take reading: Reading) -> Outcome {
  {
    file = folder.open(name)
    while Seen.needs_more(reading) {
      reading.add_part(file)
      Seen.add_if_unfinished(reading)
    }

    // This comes last, to notice a change while the file was open as well as one before.
    if sample_of(file) != reading.sample { fail file.error(:changed) }
    :read(reading)
  } catch error {
    :failed(error)
  }
}

fn Reading.add_part(edit self, file: io.File) {
  length = min(max(@read_to * growth, first_part_bytes), @sample.size) - @read_to
  var part = Sha256.new()
  file.read_with(at: @read_to, max_bytes: length, chunk => part.add(chunk))
  if part.size() != length { fail file.error(:changed) }

  @read_to += length
  @digest = sha256.sha256(concat([@digest, part.digest()]))
}
