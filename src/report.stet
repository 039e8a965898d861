// Writes a survey for people to read.
import unicode { Align }
import ./endings { Cause, Ending }
import ./frames { Flaw }
import ./survey { Survey }
import ./units { Unit }

pub fn text(survey: Survey, unit: Unit) -> Text {
  remarks = corrections(survey, unit) + not_nearest_line(survey)
  "{sensor_table(survey)}{remarks}\n{stretch_table(survey, unit)}"
}

fn sensor_table(survey: Survey) -> Text {
  var rows = List<List<Text>>()
  flaws = Flaw.all.map(flaw => "{flaw.name}")
  rows.push(["sensor", "files", "matched", "unmatched"] + flaws + ["ignored"])
  for sensor in survey.sensors {
    sound = sensor.files.sound.size
    rejects = sensor.files.rejects
    var counts: List<Int> = [
      sound + rejects.size + sensor.ignored,
      survey.sets.size,
      sound - survey.sets.size,
    ]
    for flaw in Flaw.all { counts.push(rejects.count(reject => reject.flaw == flaw)) }
    counts.push(sensor.ignored)
    rows.push([sensor.name] + counts.map(count => "{count}"))
  }

  unicode.format_table(rows, [Align.left] + List.filled(rows[0].size - 1, Align.right))
}

// The lines go through a table, so that a name is made safe to print just as it is above them.
fn corrections(survey: Survey, unit: Unit) -> Text {
  var rows = List<List<Text>>()
  for sensor in survey.sensors {
    correction = sensor.correction else continue
    first = unit.signed_seconds(correction.first)
    last = unit.signed_seconds(correction.last)
    amounts = if correction.first == correction.last { first } else { "{first} to {last}" }
    rows.push(["{sensor.name} corrected by {amounts}"])
  }

  unicode.format_table(rows, [])
}

fn not_nearest_line(survey: Survey) -> Text {
  count = survey.lacks_nearest.count(lacks => lacks)
  if count == 0 { return "" }
  "sets without the nearest frames: {count} of {survey.sets.size}\n"
}

fn stretch_table(survey: Survey, unit: Unit) -> Text {
  if survey.stretches.is_empty() { return "no usable stretches\n" }

  var rows = List<List<Text>>()
  rows.push(["start", "end", "length", "sets", "ended by", "why"])
  for at, stretch in survey.stretches {
    (start, end) = survey.period(stretch)
    ending = survey.endings[at]
    rows.push([
      "{start}",
      "{end}",
      unit.seconds(end - start),
      "{stretch.last - stretch.first + 1}",
      survey.sensors[ending.sensor].name,
      why(survey, ending),
    ])
  }

  listing = unicode.format_table(rows, [:right, :right, :right, :right])
  count = survey.stretches.size.with_noun("stretch", "stretches")
  "{listing}\n{count}, {unit.seconds(survey.usable_time())} in all\n"
}

fn why(survey: Survey, ending: Ending) -> Text {
  cause = describe(ending.cause)
  if ending.also_silent.is_empty() { return cause }
  others = ending.also_silent.map(sensor => survey.sensors[sensor].name)
  "{cause} (also silent: {others.join(", ")})"
}

fn describe(cause: Cause) -> Text {
  match cause {
    :rejected(file) => "{file.flaw.name} at {file.name}"
    :missing => "frames missing"
    :stopped => "no more frames"
    :out_of_step => "out of step"
  }
}
