import file_details
import system { FakeDisk }

with Fs, Disk, FileInfo, FileControl = FakeDisk.new()

fn chosen_names() -> names.FrameNames { names.choose_frames(io.list_names("cam"), none) }

fn read_camera() -> FilesRead {
  read_files(io.Folder.open_to_read("cam"), chosen_names().timed)
}

// The file at each time was made from the recipe at that position, and different recipes make
// different bytes.
fn expect_true_fingerprints<Recipe: Equal>(captures: [Capture], recipes: [Recipe]) {
  for a in captures {
    for b in captures {
      expect (a.contents == b.contents) == (recipes[a.time] == recipes[b.time])
    }
  }
}

test "names without a time are counted and left alone" {
  for name in ["9.jpg", "10.jpg", "calib.txt", "11.jpg.part"] { Fs.files["cam/{name}"] = [1] }
  expect read_camera().captures.map(capture => capture.time).sorted() == [9, 10]
  expect chosen_names().ignored == 2
}

test "one different byte, anywhere, tells frames apart" {
  size = each(2, sample_bytes, sample_bytes + 1, 200_000)
  frame = List.filled(size, u8(7))
  var changed = copy frame
  changed[each(0, size / 2, size - 1)] = 8
  Fs.files["cam/1"] = frame
  Fs.files["cam/2"] = frame
  Fs.files["cam/3"] = changed

  [first, second, third] =
    read_camera().captures.map(capture => capture.contents) else panic("3 files")
  expect first?.size == size and third?.size == size
  expect first == second
  expect second != third
}

test "a folder, a link, a pipe or a forbidden file is unreadable" {
  for name in ["1", "2/inner", "5"] { Fs.files["cam/{name}"] = [1] }
  file_details.make_symlink("1", "cam/3")
  file_details.make_pipe("cam/4", 0o600)
  file_details.chmod("cam/5", 0)

  files = read_camera()
  expect files.captures.map(capture => capture.contents is none) == [false, true, true, true, true]
  expect files.errors.map(error => error.reason) == [:is_folder, :link, :not_file, :denied]
}

test "a failing disk never makes identical frames look different" {
  for name in ["1", "2", "3"] { Fs.files["cam/{name}"] = List.filled(10_000, u8(7)) }
  simulate(() => {
    files = read_camera() catch _ { return }
    found = files.captures.filter_map(capture => capture.contents)
    expect found.all(fingerprint => fingerprint == found[0])
    expect found.size + files.errors.size == 3
  })
}

// A frame of 7s, which may have one other byte. Only a mark in the middle is in every sample.
type Mark = unmarked | at_start | in_middle | at_end
type Length = sampled_whole | just_over | long
type Pictures = List<(Length, Mark)> where it.size <= 5

fn picture(length: Length, mark: Mark) -> List<u8> {
  size = match length {
    :sampled_whole => sample_bytes
    :just_over => sample_bytes + 1
    :long => 2 * sample_bytes
  }

  var bytes = List.filled(size, u8(7))
  match mark {
    :unmarked => {}
    :at_start => bytes[0] = 8
    :in_middle => bytes[size / 2] = 8
    :at_end => bytes[size - 1] = 8
  }

  bytes
}

test "files have the same fingerprint just if they have the same bytes" (pictures: Pictures) {
  Fs.files["cam/calib.txt"] = []
  for at, (length, mark) in pictures { Fs.files["cam/{at}"] = picture(length, mark) }

  captures = read_camera().captures
  expect captures.size == pictures.size and captures.all(capture => capture.contents is not none)
  expect_true_fingerprints(captures, pictures)
}

test "frames that differ in the middle take one read each, even with the same header" {
  Fs.files["cam/1"] = picture(:long, :unmarked)
  Fs.files["cam/2"] = picture(:long, :in_middle)
  expect read_camera().errors.is_empty()
  expect Disk.read_at.calls.size + Disk.read_at_yielding.calls.size == 2
}

fn bytes_read() -> Int {
  Disk.read_at.calls.sum(call => if call.result is :ok(count) { count } else { 0 })
    + Disk.read_at_yielding.calls.sum(call => if call.result is :ok(count) { count } else { 0 })
}

// A sweep of zeros with one other byte, which is at a power of two or next to one.
const sweep_bytes = 150_000

type Power = Int where 0 <= it <= 17
type Nudge = Int where -1 <= it <= 1
type Sweeps = List<(Power, Nudge)> where it.size <= 4

test "a file isn't read far past where it differs from every other" (sweeps: Sweeps) {
  Fs.files["cam/calib.txt"] = []
  places = sweeps.map(((power, nudge)) => (1 << power) + nudge)
  var allowed = 0
  for at, place in places {
    var bytes = List.filled(sweep_bytes, u8(0))
    bytes[place] = 1
    Fs.files["cam/{at}"] = bytes

    others = places[..at] + places[at + 1..]
    in_common = others.map(other => if other == place { sweep_bytes } else { min(other, place) })
    allowed += min(4 * (in_common.max() else 0), sweep_bytes) + 24_000
  }

  captures = read_camera().captures
  expect places.size <= bytes_read() <= allowed
  expect_true_fingerprints(captures, places)
}

test "files that are read at the same time are told apart, whichever gets ahead" {
  places = [0, 10_000, 10_000, 39_999, 39_998, 39_999]
  for at, place in places {
    var bytes = List.filled(40_000, u8(0))
    bytes[place] = 1
    Fs.files["cam/{at}"] = bytes
  }

  simulate(() => {
    files = read_camera() catch _ { return }
    readable = files.captures.filter(capture => capture.contents is not none)
    expect readable.size + files.errors.size == places.size
    expect_true_fingerprints(readable, places)
  })
}
