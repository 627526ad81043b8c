import ./sample { sample_design }

fn App.group_name(self) -> Text {
  @tables().name_of(@tables().entries[@tables().parent_of(@cursor) else panic("it's a chest")])
}

test "a carried entry stops at a slow group, and the next key skips just that one" {
  var app = App.new(sample_design(), time_limit: 0s)
  app.select(1)
  app.pick_up()
  app.carry(:down, :group)
  expect app.notice == [plain(too_slow)] and app.tables() == app.design.survey.tables

  // Gear was the slow one. It would now be quick, so the entry would stop there if it were tried.
  app.time_limit = timed.default_limit
  app.carry(:down, :group)
  expect app.group_name() == "Weapons"
}
