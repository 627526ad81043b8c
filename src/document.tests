import ./helpers { Kind, design_of, generated_chest, outline }

const written = `
  {
    "items": [{"name": "Sword", "value": 40}],
    "outline": [
      {"type": "chest", "name": "Crate", "rule": "one", "locks": {"Sword": "1/4"}},
      {"type": "nothing", "depth": 1, "weight": 3},
      {"type": "group", "depth": 1, "weight": 1, "name": "Rack", "rule": {"draw": 2}},
      {"type": "item", "depth": 2, "weight": 5, "name": "Sword"}
    ]
  }
  `

fn problem(text: Str) -> Text {
  _ = decode(text) catch e { return e.reason }
  "it was read"
}

test "a file that's written by hand is read" {
  (loaded, reports) = decode(written)
  expect loaded.survey.average(EntryId(0)).exact() == "10" and reports == []
  expect loaded.is_locked(EntryId(0), ItemId(0))
}

test "what's saved is read back the same" (root: Kind, lines: [helpers.Line; 12], note: Text) {
  text = generated_chest(root, lines[..6]) + "\n" + generated_chest(root, lines[6..])
  var saved = design_of(outline(text))
  for item in saved.survey.items_in(EntryId(7)) {
    saved = saved.with_lock_toggled(EntryId(7), item)
  }

  reports: List<Report> = [Report { saved_at: Moment.epoch(), lines: [note] }]
  (loaded, loaded_reports) = decode(encode(saved, reports))
  expect loaded.is_same_as(saved) and loaded_reports == reports
}

test "a lock that a hand edit broke is refused, with the before and after" {
  expect problem(written.replace(`"weight": 3`, `"weight": 4`))
    .starts_with("Sword in Crate is locked at 1/4, but the tables give 1/5")
}

test "a lock on an item that its chest doesn't list is refused" {
  unlisted = written.replace(`40}`, `40}, {"name": "Axe", "value": 1}`)
  expect problem(unlisted.replace(`"Sword": "1/4"`, `"Axe": "0"`))
    == "Axe is locked in Crate, which doesn't list it"
}

test "other mistakes in a file are named" {
  (right, wrong, reason) = each(
    (`"depth": 2`, `"depth": 3`, "outline[3] is too deep"),
    (`"depth": 2`, `"depth": 0`, "outline[3].depth"),
    (`"weight": 5`, `"weight": 0`, "outline[3].weight"),
    (`"draw": 2`, `"draw": 0`, "outline[2].rule"),
    (`"value": 40`, `"value": -1`, "items[0].value"),
    (`5, "name": "Sword"`, `5, "name": "Axe"`, "Axe isn't among the items"),
    (`"Rack"`, `"Ra\u001bck"`, "outline[2].name"),
    (`40}`, `40}, {"name": "SWORD", "value": 1}`, "two items are named SWORD"),
    (`"locks"`, `"lock"`, "lock isn't allowed here"),
  )
  expect problem(written.replace(right, wrong)).contains(reason)
  expect problem(`{"items": [], "outline": []}`) == "it has no chest"
}

const linked = `
  {
    "items": [{"name": "Sword", "value": 40}],
    "outline": [
      {"type": "chest", "name": "Crate", "rule": "one", "locks": {"Sword": "1/4"}},
      {"type": "nothing", "depth": 1, "weight": 3},
      {"type": "link", "depth": 1, "weight": 1, "name": "rack"},
      {"type": "chest", "name": "Rack", "rule": "all"},
      {"type": "item", "depth": 1, "weight": 5, "name": "Sword"},
      {"type": "chest", "name": "Shed", "rule": "all"},
      {"type": "link", "depth": 1, "weight": 2, "name": "Crate"}
    ]
  }
  `

test "a link names its chest in any case, and is read back the same" {
  loaded = decode(linked).0
  expect loaded.survey.average(EntryId(5)).exact() == "10"
  expect decode(encode(loaded, [])).0.is_same_as(loaded)
}

test "a loop, or a link that doesn't lead to just one chest, is named" {
  (right, wrong, reason) = each(
    (`"rack"`, `"Crate"`, "its links make a loop: Crate → Crate"),
    (`"rack"`, `"Shed"`, "its links make a loop: Crate → Shed → Crate"),
    (`"rack"`, `"Sword"`, "there's a link to Sword, but no chest has that name"),
    (`"Shed"`, `"RACK"`, "there's a link to rack, but 2 chests have that name"),
    (
      `"item", "depth": 1, "weight": 5, "name": "Sword"`,
      `"link", "depth": 1, "weight": 5, "name": "Shed"`,
      "its links make a loop: Crate → Rack → Shed → Crate",
    ),
  )
  expect problem(linked.replace(right, wrong)) == reason
}

test "a damaged file doesn't cause a panic" (position: u16, byte: u8?) {
  var damaged = copy each(written, linked).bytes
  at = position % damaged.size
  if byte is some(other) { damaged[at] = other } else { damaged.truncate(at) }
  _ = decode(damaged) catch _ { return }
}
