// The command line.
import cli
import time { NanoDuration }
import ./frames { RunLength, Standards }
import ./stretches { Limits }
import ./units { Unit }

type Folders = List<cli.File> where it.size > 0
type Length = NanoDuration where it.ns >= 0, "can't be negative"

// Lists the periods when every sensor left a sound frame close enough in time. Each FOLDER is one
// sensor's, and holds a file for each frame, named by its capture time.
pub data Options {
  folders: Folders,
  unit: Unit,                 // the unit of the times in the names
  tolerance: Length,          // the most that a set of frames may span, such as 20ms
  max_gap: Length,            // the longest that a sensor may go without a matched frame
  min_bytes: Size = 1,        // a smaller file is short
  frozen_run: RunLength = 2,  // this many identical frames in a row are frozen
}

pub Options is cli.Cli {
  folders as "FOLDER",
  unit as "--unit",
  tolerance as "--tolerance TIME",
  max_gap as "--max-gap TIME"
}

pub fn Options.limits(self) -> Limits {
  Limits { tolerance: @unit.limit(@tolerance.ns), max_gap: @unit.limit(@max_gap.ns) }
}

pub fn Options.standards(self) -> Standards {
  Standards { min_bytes: @min_bytes, frozen_run: @frozen_run }
}
