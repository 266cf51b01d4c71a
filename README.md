# hotrack
Totals overheating at server rack inlets. SPEC.md says what it will do when it's finished.
