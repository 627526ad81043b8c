// Sentences about the selection, for the lines under the outline and for the page that Enter opens.
import big { Nat }
import ./app { App }
import ./design { breaches }
import ./figures
import ./fraction { Fraction }
import ./hunt { chests_needed }
import ./tables { Group, Item, ItemId, link_mark }
import ./wording { Wording, Wordings, in_full, naming, plain }

data Figure { exact: Fraction, rounded: Text }

fn as_percent(take chance: Fraction) -> Figure {
  Figure { rounded: figures.percent(chance), exact: chance }
}

// Something to say about the selection, which takes one line.
type Fact =
  | listed(Item, places: Size)
  | chance(Figure, chests: Nat)
  | no_chance
  | nothing
  | link(chest: Text)
  | rule(Group)
  | reach(Figure)
  | average(Figure)

// Returns the lines under the outline. They're about the item, or else the selected entry.
pub fn footer(app: App, item: ItemId?) -> List<Wordings> {
  facts_about(app, item).map(fact => [fact.sentence(figures.both_forms)] + fact.briefer())
}

// Returns the page's lines, which have every fraction, and name the chests that link to a chest.
pub fn page(app: App, item: ItemId?) -> List<Text> {
  lines = facts_about(app, item).map(fact => in_full(fact.sentence(figures.both_forms_in_full)))
  if item is not none { return lines }
  linking = app.tables().names_linking_to(app.selected().id)
  if linking.is_empty() { lines } else { lines + ["It's linked from {linking.join(", ")}."] }
}

fn facts_about(app: App, item: ItemId?) -> List<Fact> {
  if item is some(id) { return item_facts(app, id) }

  entry = app.selected()
  reach: Fact = :reach(as_percent(app.shown().reach(app.cursor)))
  match entry.content {
    :item(id) => item_facts(app, id)
    :nothing => [:nothing, reach]
    :link(chest) => [:link(app.tables().chest_name(chest)), reach]
    :group(group) if entry.depth > 0 => [:rule(group), reach]
    :group(group) => {
      gold = app.shown().average(entry.id)
      [:rule(group), :average(Figure { rounded: figures.decimal(gold), exact: gold })]
    }
  }
}

fn item_facts(app: App, item: ItemId) -> List<Fact> {
  chance = app.shown().chance(app.chest(), item)
  [
    :listed(app.tables().item(item), app.tables().listings(app.chest(), item)),
    if chests_needed(chance) is some(chests) {
      :chance(as_percent(chance), chests)
    } else {
      :no_chance
    },
  ]
}

// `write` is given a fraction and its rounded form.
fn Fact.sentence(self, write: fn(Fraction, Str) -> Text) -> Wording {
  match self {
    :listed(item, places) => naming(
      "",
      item.name,
      ", worth {item.value.with_commas()} gold, is listed in {place_count(places)} in this chest.",
    )
    :chance(chance, chests) => {
      hunt = "Nine players in ten find it within {figures.chest_count(chests)}."
      plain("Chance {write(chance.exact, chance.rounded)}. {hunt}")
    }
    :no_chance => plain("Chance 0%. It can't be found here.")
    :nothing => plain("If this is chosen, the player gets nothing from it.")
    :link(chest) => naming("This link rolls ", chest, " afresh. Press → to select that chest.")
    :rule(group) => naming("", group.name, match group.rule {
      :one => " picks one child by weight."
      :all => " gives every child, whatever its weight."
      :draw(count) => " draws {count.with_noun("child", "children")} by weight, without repeats."
    })
    :reach(chance) =>
      plain("Its chance of being chosen for a chest is {write(chance.exact, chance.rounded)}.")
    :average(gold) => plain("Its average value is {write(gold.exact, gold.rounded)} gold.")
  }
}

// Returns the wordings for a screen that has no room for the sentence.
fn Fact.briefer(self) -> Wordings {
  match self {
    :listed(item, places) => [
      naming("", item.name, ": {item.value.with_commas()} gold, {place_count(places)}."),
    ]
    :chance(chance, chests) => [
      @without_fraction(),
      plain("Chance {chance.rounded}. 9 in 10: {figures.chest_count(chests)}."),
      plain("Chance {chance.rounded}. 9 in 10: {figures.brief_count(chests)} chests."),
    ]
    :link(chest) => [naming(link_mark, chest, "")]
    :rule(group) => [naming("", group.name, ": {group.rule.describe()}.")]
    :reach(_) | :average(_) => [@without_fraction()]
    :no_chance | :nothing => []
  }
}

fn Fact.without_fraction(self) -> Wording { @sentence((_, rounded) => rounded) }

fn place_count(places: Size) -> Text { places.with_noun("place", "places") }

pub fn of_move(app: App) -> Wordings {
  shown = app.tables()
  parent = shown.parent_of(app.cursor) else panic("a chest isn't moved")
  (mark, carried): (Str, Text) = match app.selected().content {
    :link(chest) => (link_mark, shown.chest_name(chest))
    else => ("", shown.name_of(app.selected()))
  }

  group = shown.name_of(shown.entries[parent])
  [naming("Moving {mark}", carried, "") + naming(" into ", group, ".")]
}

// Says why the entry that's being carried can't be dropped where it is.
pub fn lock_warning(app: App) -> Wordings? {
  broken = breaches(app.design.locks, app.shown().value)
  first = try broken.first()
  name = app.tables().item(first.lock.item).name
  others = if broken.size > 1 { ", and {broken.size - 1} more" } else { "" }
  (before, after) = figures.rounded_apart(first.lock.chance, first.after, figures.percent)
  full_before = figures.both_forms(first.lock.chance, before)
  full_after = figures.both_forms(first.after, after)

  places: List<Wording> = if app.chests_on_show().has(first.lock.chest) {
    [[]]
  } else {
    [naming(" in ", app.tables().chest_name(first.lock.chest), ""), []]
  }

  // The fractions go before any of a name does, and the chest goes before the chances do.
  with_chances: Wordings = places.flat_map(place => [
    plain("Locked: {name}{in_full(place)} {full_before} → {full_after}{others}"),
    plain("Locked: {name}{in_full(place)} {before} → {full_after}{others}"),
    plain("Locked: {name}{in_full(place)} {full_before} → {after}{others}"),
    naming("Locked: ", name, "") + place + plain(" {before} → {after}{others}"),
  ])

  without_chances = places.map(
    place => naming("Locked: ", name, "'s chance") + place + plain(" would change{others}")
  )

  with_chances + without_chances
}
