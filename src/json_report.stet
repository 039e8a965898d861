// Writes a survey for other programs to read, with the files of every set.
import json { Json, QuotedInt }
import ./endings { Ending }
import ./frames { Flaw }
import ./stretches { Stretch }
import ./survey { Sensor, Survey }
import ./units { Unit }

// Times are in quotes, since many readers round a number that has more than 15 digits.
pub data Report is Json { unit: Unit, sensors: List<SensorReport>, stretches: List<StretchReport> }

pub data SensorReport { name: Text, sound: Int, ignored: Int, rejected: List<RejectReport> }
pub data RejectReport { file: Text, flaw: Flaw }

// Each set has a file's name for each sensor, in the order of `sensors`. If any offset was given,
// `times` has those files' corrected times, which their names no longer tell. If any sets lack the
// frames nearest to the anchor's, `not_nearest` has their positions in `sets`.
pub data StretchReport {
  start: QuotedInt,
  end: QuotedInt,
  ended_by: EndingReport,
  sets: List<List<Text>>,
  times: List<List<QuotedInt>>?,
  not_nearest: List<Int>?,
}

pub data EndingReport { sensor: Text, cause: Text, file: Text?, also_silent: List<Text> }

pub fn text(survey: Survey, unit: Unit, has_offsets: Bool) -> Text {
  report = Report {
    unit,
    sensors: survey.sensors.map(sensor_report),
    stretches: List.filled_by(survey.stretches.size, at => stretch_report(survey, at, has_offsets)),
  }

  "{json.encode(report)}\n"
}

fn sensor_report(sensor: Sensor) -> SensorReport {
  rejected =
    sensor.files.rejects.map(reject => RejectReport { file: reject.name, flaw: reject.flaw })
  SensorReport {
    name: sensor.name,
    sound: sensor.files.sound.size,
    ignored: sensor.ignored,
    rejected,
  }
}

fn stretch_report(survey: Survey, at: Int, has_offsets: Bool) -> StretchReport {
  stretch = survey.stretches[at]
  (start, end) = survey.period(stretch)
  var sets = List<List<Text>>()
  for set in stretch.first..=stretch.last {
    sets.push(List.filled_by(survey.sensors.size, sensor => survey.frame(set, sensor).name))
  }

  times = if has_offsets { times_of(survey, stretch) } else { none }
  ended_by = ending_report(survey, survey.endings[at])
  not_nearest = not_nearest_in(survey, stretch)
  StretchReport { start: QuotedInt(start), end: QuotedInt(end), ended_by, sets, times, not_nearest }
}

fn times_of(survey: Survey, stretch: Stretch) -> List<List<QuotedInt>> {
  var times = List<List<QuotedInt>>()
  for set in stretch.first..=stretch.last {
    times.push(List.filled_by(survey.sensors.size, s => QuotedInt(survey.frame(set, s).time)))
  }

  times
}

fn not_nearest_in(survey: Survey, stretch: Stretch) -> List<Int>? {
  var positions = List<Int>()
  for set in stretch.first..=stretch.last {
    if survey.lacks_nearest[set] { positions.push(set - stretch.first) }
  }

  if positions.is_empty() { none } else { positions }
}

fn ending_report(survey: Survey, ending: Ending) -> EndingReport {
  (cause, file): (Text, Text?) = match ending.cause {
    :rejected(reject) => (reject.flaw.name, reject.name)
    :missing => ("missing", none)
    :stopped => ("stopped", none)
    :out_of_step => ("out_of_step", none)
  }

  also_silent = ending.also_silent.map(sensor => survey.sensors[sensor].name)
  EndingReport { sensor: survey.sensors[ending.sensor].name, cause, file, also_silent }
}
