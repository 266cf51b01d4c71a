// Text that names a stuck sensor still does once more is put around it.
part of report

proof fn framing_keeps_a_name(before: [u8], text: [u8], after: [u8], sensor: [u8], found: Fault?) {
  require names(text, sensor, found)
  claim names(before + text + after, sensor, found)

  prove every at in 0..text.size {
    if appears_at(text, stuck_words(sensor, found), at) {
      appears_at(before + text + after, stuck_words(sensor, found), before.size + at)
    }
  }
}

proof fn framing_keeps_a_rack(before: [u8], text: [u8], after: [u8], finding: Finding) {
  require names_for(text, finding)
  claim names_for(before + text + after, finding)

  framing_keeps_a_name(
    before,
    text,
    after,
    finding.rack.inlet_name(),
    finding.diagnosis.stuck_inlet,
  )
  framing_keeps_a_name(
    before,
    text,
    after,
    finding.rack.exhaust_name(),
    finding.diagnosis.stuck_exhaust,
  )
}

proof fn framing_keeps_the_names(before: [u8], text: [u8], after: [u8], survey: Survey) {
  require names_stuck_sensors(text, survey)
  claim names_stuck_sensors(before + text + after, survey)

  framing_keeps_a_name(before, text, after, "supply", survey.supply.stuck)
  prove every finding in survey.ranked { names_for(before + text + after, finding) } by {
    framing_keeps_a_rack(before, text, after, finding)
  }
}
