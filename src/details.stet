// Sentences about the selected item or entry.
import ./app { App }
import ./design { breaches }
import ./figures
import ./hunt { chests_needed }
import ./tables { ItemId }

// With `is_full`, fractions are written out however long they are.
pub fn of_item(app: App, item: ItemId, is_full: Bool = false) -> List<Text> {
  chest = app.shown().rated(app.chest()) else panic("every chest is rated")
  about = app.tables().item(item)
  chance = chest.odds.chance_of(item)
  places = chest.chest.entries.count(entry => entry.content == :item(item))
  hunt = match chests_needed(chance) {
    some(count) => "Nine players in ten find it within {figures.chest_count(count)}."
    none => "It can't be found here."
  }

  [
    "{about.name}, worth {about.value.with_commas()} gold, is listed in {places.with_noun("place", "places")} in this chest.",
    "Chance {figures.chance(chance, is_full)}. {hunt}",
  ]
}

pub fn of_entry(app: App, is_full: Bool = false) -> List<Text> {
  entry = app.selected()
  given = "Its chance of being chosen for a chest is {figures.chance(app.shown().reach(app.cursor), is_full)}."
  match entry.content {
    :item(item) => of_item(app, item, is_full)
    :nothing => ["If this is chosen, the player gets nothing from it.", given]
    :group(group) => {
      action = match group.rule {
        :one => "picks one child by weight"
        :all => "gives every child, whatever its weight"
        :draw(count) => "draws {count.with_noun("child", "children")} by weight, without repeats"
      }

      chest = app.shown().rated(entry.id) else return ["{group.name} {action}.", given]
      [
        "{group.name} {action}.",
        "Its average value is {figures.gold(chest.odds.average, is_full)}.",
      ]
    }
  }
}

pub fn of_move(app: App) -> Text {
  shown = app.tables()
  parent = shown.parent_of(app.cursor) else panic("a chest isn't moved")
  "Moving {shown.name_of(app.selected())} into {shown.name_of(shown.entries[parent])}."
}

// Says why the entry that's being carried can't be dropped where it is.
pub fn lock_warning(app: App) -> Text? {
  broken = breaches(app.design.locks, app.shown().value)
  first = try broken.first()
  name = app.tables().item(first.lock.item).name
  others = if broken.size > 1 { ", and {broken.size - 1} more" } else { "" }
  "Locked: {name} {figures.change(first.lock.chance, first.after, figures.percent)}{others}"
}
