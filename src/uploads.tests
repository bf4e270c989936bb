// Clients keep tags across an upgrade, so every release has to make the same one from a saved row.
test "a trace's tag is its saved version, in quotes" {
  saved = Trace {
    file: attachments.fake_file(),
    version: "06647d788ea1d904c39a441bf04bfdf3",
    message_count: 0,
    uploaded_at: Moment.epoch(),
  }

  expect entry_for("t", saved).etag == `"06647d788ea1d904c39a441bf04bfdf3"`
}
