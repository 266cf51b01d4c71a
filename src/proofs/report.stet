// Text that names a bad sensor still does once more is put around it.
part of report

proof fn framing_keeps_words(before: [u8], text: [u8], after: [u8], words: [u8]) {
  require says(text, words)
  claim says(before + text + after, words)

  prove every at in 0..text.size {
    if appears_at(text, words, at) { appears_at(before + text + after, words, before.size + at) }
  }
}

proof fn framing_keeps_a_rack(before: [u8], text: [u8], after: [u8], finding: Finding) {
  require names_for(text, finding)
  claim names_for(before + text + after, finding)

  // The same goes for each of the rack's three lines.
  Finding { rack, diagnosis } = finding
  (inlet, exhaust) = (rack.inlet_name(), rack.exhaust_name())
  framing_keeps_words(before, text, after, stuck_words(inlet, diagnosis.stuck_inlet))
  framing_keeps_words(before, text, after, suspect_words(inlet, diagnosis.suspect_inlet))
  framing_keeps_words(before, text, after, stuck_words(exhaust, diagnosis.stuck_exhaust))
}

proof fn framing_keeps_the_names(before: [u8], text: [u8], after: [u8], survey: Survey) {
  require names_bad_sensors(text, survey)
  claim names_bad_sensors(before + text + after, survey)

  framing_keeps_words(before, text, after, stuck_words("supply", survey.supply.stuck))
}
