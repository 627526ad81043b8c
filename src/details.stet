// Sentences about the selected item or entry.
import ./app { App }
import ./design { breaches }
import ./figures
import ./fraction { Fraction }
import ./hunt { chests_needed }
import ./tables { ItemId, link_mark }
import ./wording { Wording, Wordings, in_full, naming, plain }

// With `is_full`, each line's first wording has its fraction, however long that is.
pub fn of_item(app: App, item: ItemId, is_full: Bool = false) -> List<Wordings> {
  chest = app.shown().rated(app.chest()) else panic("every chest is rated")
  about = app.tables().item(item)
  gold = "{about.value.with_commas()} gold"
  places = app.tables().listings(app.chest(), item).with_noun("place", "places")
  [
    [
      naming("", about.name, ", worth {gold}, is listed in {places} in this chest."),
      naming("", about.name, ": {gold}, {places}."),
    ],
    of_chance(chest.odds.chance_of(item), is_full).map(text => plain(text)),
  ]
}

fn of_chance(chance: Fraction, is_full: Bool) -> List<Text> {
  rounded = figures.percent(chance)
  count = chests_needed(chance) else return ["Chance {rounded}. It can't be found here."]
  hunt = "Nine players in ten find it within {figures.chest_count(count)}."
  [
    "Chance {figures.chance(chance, is_full)}. {hunt}",
    "Chance {rounded}. {hunt}",
    "Chance {rounded}. 9 in 10: {figures.chest_count(count)}.",
    "Chance {rounded}. 9 in 10: {figures.brief_count(count)} chests.",
  ]
}

// With `is_full`, a chest has a third line if others link to it.
pub fn of_entry(app: App, is_full: Bool = false) -> List<Wordings> {
  entry = app.selected()
  reach = app.shown().reach(app.cursor)
  given = [figures.chance(reach, is_full), figures.percent(reach)].map(
    chance => plain("Its chance of being chosen for a chest is {chance}.")
  )

  match entry.content {
    :item(item) => of_item(app, item, is_full)
    :nothing => [[plain("If this is chosen, the player gets nothing from it.")], given]
    :link(chest) => {
      name = app.tables().chest_name(chest)
      [
        [
          naming("This link rolls ", name, " afresh. Press → to select that chest."),
          naming(link_mark, name, ""),
        ],
        given,
      ]
    }
    :group(group) => {
      action = match group.rule {
        :one => "picks one child by weight"
        :all => "gives every child, whatever its weight"
        :draw(count) => "draws {count.with_noun("child", "children")} by weight, without repeats"
      }

      rule: Wordings = [
        naming("", group.name, " {action}."),
        naming("", group.name, ": {group.rule.describe()}."),
      ]
      chest = app.shown().rated(entry.id) else return [rule, given]
      average = [
        figures.gold(chest.odds.average, is_full),
        "{figures.decimal(chest.odds.average)} gold",
      ]
      lines: List<Wordings> = [rule, average.map(gold => plain("Its average value is {gold}."))]
      if not is_full { return lines }
      linking = app.tables().names_linking_to(entry.id)
      if linking.is_empty() { return lines }
      lines + [[plain("It's linked from {linking.join(", ")}.")]]
    }
  }
}

pub fn of_move(app: App) -> Wordings {
  shown = app.tables()
  parent = shown.parent_of(app.cursor) else panic("a chest isn't moved")
  (mark, carried): (Str, Text) = match app.selected().content {
    :link(chest) => (link_mark, shown.chest_name(chest))
    else => ("", shown.name_of(app.selected()))
  }

  group = shown.name_of(shown.entries[parent])
  [naming("Moving {mark}", carried, "") + naming(" into ", group, ".")]
}

// Says why the entry that's being carried can't be dropped where it is.
pub fn lock_warning(app: App) -> Wordings? {
  broken = breaches(app.design.locks, app.shown().value)
  first = try broken.first()
  name = app.tables().item(first.lock.item).name
  others = if broken.size > 1 { ", and {broken.size - 1} more" } else { "" }
  (before, after) = figures.rounded_apart(first.lock.chance, first.after, figures.percent)
  full_before = figures.both_forms(first.lock.chance, before)
  full_after = figures.both_forms(first.after, after)

  places: List<Wording> = if app.chests_on_show().has(first.lock.chest) {
    [[]]
  } else {
    [naming(" in ", app.tables().chest_name(first.lock.chest), ""), []]
  }

  // The fractions go before any of a name does, and the chest goes before the chances do.
  with_chances: Wordings = places.flat_map(place => [
    plain("Locked: {name}{in_full(place)} {full_before} → {full_after}{others}"),
    plain("Locked: {name}{in_full(place)} {before} → {full_after}{others}"),
    plain("Locked: {name}{in_full(place)} {full_before} → {after}{others}"),
    naming("Locked: ", name, "") + place + plain(" {before} → {after}{others}"),
  ])

  without_chances = places.map(
    place => naming("Locked: ", name, "'s chance") + place + plain(" would change{others}")
  )

  with_chances + without_chances
}
