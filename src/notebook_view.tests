import ./reader

test "the notebook's page lists every trial just as it's recorded, within 80 columns" {
  for trial in reader.all_trials() {
    row = trial_row(trial, 999).map(run => run.text).join("")
    expect reader.read_row(row) == (trial.subject, trial.observation)
    expect row.char_count() <= 80
  }
}
