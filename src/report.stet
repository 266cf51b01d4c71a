// Writes a survey for a cooling engineer: the summary and the advice first, and then every rack.
import unicode
import ./hall { Finding, Survey }
import ./leak { Leak }
import ./log { Extent, time_text }
import ./stuck { Stretch }
import ./temperature { format }

pub fn write(survey: Survey) -> Text {
  sections = [summary(survey), stuck_sensors(survey), advice(survey), rack_table(survey)]
  sections.filter(section => not section.is_empty()).join("\n")
}

// Each reading stands for one interval. This rounds up, so that no overheating is shown as 0.00.
fn degree_minutes(excess: i128, interval: Duration) -> Text {
  minute = 1m.micros()
  hundredths = (excess * interval.micros() + minute - 1) / minute
  "{hundredths / 100}.{Int(hundredths % 100).zero_pad(2)}"
}

fn summary(survey: Survey) -> Text {
  extent = survey.extent
  racks = survey.ranked.size.with_noun("rack", "racks")
  period = "{time_text(extent.start)} to {time_text(extent.time_of(extent.rows - 1))}"
  total =
    degree_minutes(survey.ranked.sum(finding => i128(finding.diagnosis.excess)), extent.interval)
  hot_racks = survey.ranked.count(finding => finding.diagnosis.excess > 0)
  empty_cells = extent.empty_cells
  gaps = if empty_cells == 0 {
    ""
  } else {
    "Empty cells: {empty_cells}, each taken to repeat the reading above it\n"
  }

  """
    Log: {racks}, every {extent.interval} from {period}
    Supply air: {format(survey.supply.coldest)} to {format(survey.supply.warmest)} C
    Overheating: {total} degree-minutes, at {hot_racks.with_noun("rack", "racks")}
    {gaps}
    """
}

fn stuck_sensors(survey: Survey) -> Text {
  var lines = stuck_line(survey.extent, "supply", survey.supply.stuck)
  for Finding { rack, diagnosis } in survey.ranked {
    lines += stuck_line(survey.extent, "{rack.name}.inlet", diagnosis.stuck_inlet)
    lines += stuck_line(survey.extent, "{rack.name}.exhaust", diagnosis.stuck_exhaust)
  }

  lines
}

fn stuck_line(extent: Extent, sensor: Str, found: Stretch?) -> Text {
  stretch = found else return ""
  from = time_text(extent.time_of(stretch.start))
  to = time_text(extent.time_of(stretch.end - 1))
  "Stuck: {sensor} stayed at {format(stretch.reading)} from {from} to {to}\n"
}

fn advice(survey: Survey) -> Text {
  settings = survey.settings else {
    run = survey.policy.stuck_run
    reason = if survey.extent.rows < run {
      "it takes {run} rows to rule out a stuck sensor, and the log has {survey.extent.rows}"
    } else {
      "inlets can't be predicted from a stuck supply or inlet sensor"
    }

    return "No supply setting is suggested: {reason}.\n"
  }

  var rows: List<List<Text>> = [["Work", "Max supply", "Rise"]]
  for count, setting in settings {
    work = if count == 0 { "none" } else { "{count}. seal {survey.ranked[count - 1].rack.name}" }
    rise = setting - survey.supply.warmest
    rows.push([work, format(setting), "{if rise > 0 { "+" } else { "" }}{format(rise)}"])
  }

  """
    {unicode.format_table(rows, [:left, :right, :right])}
    Each step includes those above it, and keeps every predicted inlet {format(survey.policy.margin)} C under its limit.
    The rise is from the warmest logged supply. Sealing is taken to stop {survey.policy.sealed}% of a leak.
    {survey.ranked[limiting_rank(survey, settings)].rack.name} limits the last step.

    """
}

fn limiting_rank(survey: Survey, settings: [Int]) -> Int {
  survey.ranked.find_where(finding => finding.diagnosis.ceilings?.sealed == settings.last())
    else panic("the last setting is the lowest of the sealed ceilings")
}

fn rack_table(survey: Survey) -> Text {
  var rows: List<List<Text>> = [
    ["Rank", "Rack", "Limit", "Degree-min", "Cause", "Leak", "Max supply", "If sealed"],
  ]
  var rank = 0
  for Finding { rack, diagnosis } in survey.ranked {
    is_leaking = diagnosis.leak is :measured(_)
    rank += Int(is_leaking)
    doubt = if diagnosis.stuck_inlet is none { "" } else { "?" }
    rows.push([
      if is_leaking { "{rank}" } else { "-" },
      rack.name,
      format(rack.limit),
      "{degree_minutes(diagnosis.excess, survey.extent.interval)}{doubt}",
      if diagnosis.cause is some(cause) { cause.name } else { "-" },
      leak_text(diagnosis.leak),
      if diagnosis.ceilings is some(ceilings) { format(ceilings.now) } else { "?" },
      if is_leaking and diagnosis.ceilings is some(ceilings) {
        format(ceilings.sealed)
      } else {
        "-"
      },
    ])
  }

  unicode.format_table(rows, [:right, :left, :right, :right, :left, :right, :right, :right])
}

fn leak_text(found: Leak) -> Text {
  match found {
    :measured(gain) => "{leak.share_percent(gain)}%"
    :negligible => "<2%"
    :unknown => "?"
  }
}

expect degree_minutes(2_51, 5m) == "12.55"
expect degree_minutes(1, 1s) == "0.01" and degree_minutes(0, 1s) == "0.00"
