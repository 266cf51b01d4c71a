// Writes a survey for a cooling engineer: the summary and the advice first, and then every rack.
part proofs/report

import unicode
import ./diagnosis { Policy }
import ./dial { Dial }
import ./extent { Extent }
import ./hall { Finding, Survey }
import ./leak { Leak }
import ./stuck { Fault, Stretch }
import ./suspect { Suspicion }
import ./temperature { format }
import ./timestamp
import ./trust { Doubt }

pub fn write(survey: Survey) -> Text {
  claim names_bad_sensors(result, survey)

  warnings = bad_sensors(survey)
  (before, gap) = (summary(survey), if warnings.is_empty() { "" } else { "\n" })
  after = "\n{advice(survey)}\n{rack_table(survey)}"
  proof framing_keeps_the_names(before + gap, warnings, after, survey)
  before + gap + warnings + after
}

// The text has a line for each sensor that the survey found stuck or suspect.
spec fn names_bad_sensors(text: [u8], survey: Survey) -> Bool {
  says(text, stuck_words("supply", survey.supply.stuck))
    and every finding in survey.ranked { names_for(text, finding) }
}

spec fn names_for(text: [u8], finding: Finding) -> Bool {
  Finding { rack, diagnosis } = finding
  says(text, stuck_words(rack.inlet_name(), diagnosis.stuck_inlet))
    and says(text, suspect_words(rack.inlet_name(), diagnosis.suspect_inlet))
    and says(text, stuck_words(rack.exhaust_name(), diagnosis.stuck_exhaust))
}

spec fn stuck_words(sensor: [u8], found: Fault?) -> [u8] {
  if found is none { return [] }
  "Stuck: ".bytes
    + sensor
    + if found is :frozen(_) { " stayed at ".bytes } else { " stayed between ".bytes }
}

spec fn suspect_words(sensor: [u8], found: Suspicion?) -> [u8] {
  if found is none { [] } else { "Suspect: ".bytes + sensor + " ".bytes }
}

spec fn says(text: [u8], words: [u8]) -> Bool {
  opaque
  words.size == 0 or any at in 0..text.size { appears_at(text, words, at) }
}

// Each reading stands for one interval. This rounds up, so that no overheating is shown as 0.00.
fn hundredths_of_degree_minutes(excess: i128, interval: Duration) -> i128 {
  spec exact = excess * interval.micros()
  claim if exact >= 0 { (result - 1) * 60_000_000 < exact <= result * 60_000_000 }

  minute = 1m.micros()
  (excess * interval.micros() + minute - 1) / minute
}

fn degree_minutes(excess: i128, interval: Duration) -> Text {
  hundredths = hundredths_of_degree_minutes(excess, interval)
  "{hundredths / 100}.{Int(hundredths % 100).zero_pad(2)}"
}

fn summary(survey: Survey) -> Text {
  extent = survey.extent
  racks = survey.ranked.size.with_noun("rack", "racks")
  total = degree_minutes(
    survey.ranked.sum(finding => i128(finding.diagnosis.excess)),
    extent.schedule.interval,
  )
  hot_racks = survey.ranked.count(finding => finding.diagnosis.excess > 0)
  set_aside = if extent.periods is some(count) {
    periods = count.with_noun("period", "periods")
    "Set aside: {periods}. This report covers only the other {extent.rows.with_commas()} rows.\n"
  } else {
    ""
  }

  empty_cells = extent.empty_cells
  gaps = if empty_cells == 0 {
    ""
  } else {
    "Empty or zero cells: {empty_cells}, each taken to repeat the reading above it\n"
  }

  """
    Log: {racks}, every {extent.schedule.interval} {time_range(extent, 0, extent.rows)}
    Supply air: {format(survey.supply.coldest)} to {format(survey.supply.warmest)} C
    Overheating: {total} degree-minutes, at {hot_racks.with_noun("rack", "racks")}
    {set_aside}{gaps}
    """
}

fn bad_sensors(survey: Survey) -> Text {
  claim names_bad_sensors(result, survey)

  var lines = stuck_line(survey.extent, "supply", survey.supply.stuck)
  for finding in survey.ranked {
    more = rack_lines(survey.extent, finding)
    spec earlier = lines
    lines += more
    proof {
      framing_keeps_words([], earlier, more, stuck_words("supply", survey.supply.stuck))
      framing_keeps_a_rack(earlier, more, [], finding)
    }
  }

  lines
}

fn rack_lines(extent: Extent, finding: Finding) -> Text {
  claim names_for(result, finding)

  Finding { rack, diagnosis } = finding
  inlet = stuck_line(extent, "{rack.name}.inlet", diagnosis.stuck_inlet)
  suspicion = suspect_line("{rack.name}.inlet", diagnosis.suspect_inlet)
  exhaust = stuck_line(extent, "{rack.name}.exhaust", diagnosis.stuck_exhaust)
  spec words = stuck_words(rack.exhaust_name(), diagnosis.stuck_exhaust)
  proof framing_keeps_words(inlet + suspicion, exhaust, [], words)
  inlet + suspicion + exhaust
}

fn stuck_line(extent: Extent, sensor: Str, found: Fault?) -> Text {
  claim says(result, stuck_words(sensor, found)) by {
    prove found is none or appears_at(result, stuck_words(sensor, found), 0)
  }

  fault = found else return ""
  match fault {
    :frozen(Stretch { start, end, reading }) =>
      "Stuck: {sensor} stayed at {format(reading)} {time_range(extent, start, end)}\n"
    :flickering(lowest, highest) => {
      range = "{format(lowest)} and {format(highest)}"
      "Stuck: {sensor} stayed between {range} {time_range(extent, 0, extent.rows)}\n"
    }
  }
}

fn suspect_line(sensor: Str, found: Suspicion?) -> Text {
  claim says(result, suspect_words(sensor, found))

  suspicion = found else return ""
  match suspicion {
    :too_cold =>
      "Suspect: {sensor} averages more than {format(suspect.max_shortfall)} C below the supply\n"
    :copies_supply => "Suspect: {sensor} equals the supply in every row\n"
  }
}

// The times of the rows from `start` up to `end`.
fn time_range(extent: Extent, start: Size, end: Size) -> Text {
  "from {row_time(extent, start)} to {row_time(extent, end - 1)}"
}

fn row_time(extent: Extent, row: Size) -> Text { timestamp.format(extent.schedule.time_of(row)) }

fn advice(survey: Survey) -> Text {
  if survey.doubt() is some(doubt) { return no_plan(doubt_text(survey, doubt)) }

  settings = survey.settings else panic("with no doubt, every rack has a ceiling")
  some(some(last)) = settings.last() else return no_plan(
    "even with sealing, {limiting_rack(survey)} needs colder air than the dial can give"
  )

  steps = plan_table(survey, settings)
  "{steps}\n{dial_lines(survey.policy.dial, settings)}{closing_lines(survey, last)}"
}

fn no_plan(reason: Str) -> Text { "No supply setting is suggested: {reason}.\n" }

fn doubt_text(survey: Survey, doubt: Doubt) -> Text {
  (needed, rows) = (survey.policy.stuck_run, survey.extent.rows)
  match doubt {
    :short_log => "it takes {needed} rows to rule out a stuck sensor, and the log has {rows}"
    :stuck_sensor => "inlets can't be predicted from a stuck supply or inlet sensor"
    :suspect_inlet => "check the supply sensor and each suspect inlet"
  }
}

fn plan_table(survey: Survey, settings: [Int?]) -> Text {
  var rows: List<List<Text>> = [["Work", "Max supply", "Rise"]]
  for count, step in settings {
    work = if count == 0 { "none" } else { "{count}. seal {survey.ranked[count - 1].rack.name}" }
    if step is some(setting) {
      rise = setting - survey.supply.warmest
      rows.push([work, format(setting), "{if rise > 0 { "+" } else { "" }}{format(rise)}"])
    } else {
      rows.push([work, "-", "-"])
    }
  }

  unicode.format_table(rows, [:left, :right, :right])
}

fn closing_lines(survey: Survey, last_setting: Int) -> Text {
  Policy { margin, sealed, dial, .. } = survey.policy
  limiting = if dial?.highest == last_setting { "The dial" } else { limiting_rack(survey) }
  """
    Each step includes those above it, and keeps every predicted inlet {format(margin)} C under its limit.
    The rise is from the warmest logged supply. Sealing is taken to stop {sealed}% of a leak.
    {limiting} limits the last step.

    """
}

// The first of the racks that need the coldest air once they're sealed.
fn limiting_rack(survey: Survey) -> Str {
  finding = survey.ranked.min_by(
    each => each.diagnosis.ceilings?.sealed else panic("there's a plan")
  ) else panic("there's a rack")
  finding.rack.name
}

fn dial_lines(dial: Dial?, settings: [Int?]) -> Text {
  Dial { lowest, highest, step } = dial else return ""
  warning = if settings.has(none) {
    "A step marked - has no safe setting: it needs colder air than the dial can give.\n"
  } else {
    ""
  }

  "{warning}The dial runs from {format(lowest)} to {format(highest)} C, in steps of {format(step)}.\n"
}

fn rack_table(survey: Survey) -> Text {
  var rows: List<List<Text>> = [
    ["Rank", "Rack", "Limit", "Degree-min", "Cause", "Leak", "Max supply", "If sealed", "Worst at"],
  ]
  var rank = 0
  for Finding { rack, diagnosis } in survey.ranked {
    is_leaking = diagnosis.leak is :measured(_)
    rank += Int(is_leaking)
    mark = if diagnosis.has_bad_inlet() { "?" } else { "" }
    rows.push([
      if is_leaking { "{rank}" } else { "-" },
      rack.name,
      format(rack.limit),
      "{degree_minutes(diagnosis.excess, survey.extent.schedule.interval)}{mark}",
      if diagnosis.cause is some(cause) { cause.name } else { "-" },
      leak_text(diagnosis.leak),
      if diagnosis.ceilings is some(ceilings) { format(ceilings.now) } else { "?" },
      if is_leaking and diagnosis.ceilings is some(ceilings) {
        format(ceilings.sealed)
      } else {
        "-"
      },
      if diagnosis.worst_row is some(row) { row_time(survey.extent, row) } else { "?" },
    ])
  }

  unicode.format_table(rows, [:right, :left, :right, :right, :left, :right, :right, :right, :right])
}

fn leak_text(found: Leak) -> Text {
  match found {
    :measured(gain) => "{leak.share_percent(gain)}%"
    :negligible => "<2%"
    :unknown => "?"
  }
}

expect degree_minutes(2_51, 5m) == "12.55"
expect degree_minutes(1, 1s) == "0.01" and degree_minutes(0, 1s) == "0.00"
