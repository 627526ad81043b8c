import ./design { Design }
import ./document
import ./helpers { Kind, Line, SmallWeight, generated_chest, item_named, outline }
import ./tables { Entry, Ids, LinkedFrom }

test "each chest has its own odds, and a changed one isn't taken from before" {
  before = Survey(outline("1 A one\n  1 Axe\n  1 -\n1 B one\n  1 Axe\n  2 -"))
  after = Survey(outline("1 A one\n  1 Axe\n  1 -\n1 B one\n  1 Axe\n  3 -"), before.chests)
  axe = item_named(after.tables, "Axe")
  expect after.chance(EntryId(0), axe) == Fraction(1, 2)
  expect after.chance(EntryId(3), axe) == Fraction(1, 4) and after.reach(5) == Fraction(3, 4)
}

test "a chest has the odds that it would have alone, wherever it is in the outline" (
  chests: [(Kind, [Line; 5]); 3],
) {
  texts = chests.map(((root, lines)) => generated_chest(root, lines))
  whole = Survey(outline(texts.join("\n")))
  var start = 0
  for text in texts {
    alone = outline(text)
    expected = Odds.of(alone.chests()[0])
    chest = EntryId(start)
    expect whole.average(chest) == expected.average
    expect whole.items_in(chest).map(item => copy whole.tables.item(item)) == alone.items.values()
    for at, reach in expected.reach { expect whole.reach(start + at) == reach }
    for item, about in whole.tables.items {
      chance = alone.item_named(about.name).map(own => expected.chance_of(own)) else Fraction(0)
      expect whole.chance(chest, item) == chance
    }

    start += alone.entries.size
  }
}

test "a new value alone changes the average" {
  before = Survey(outline("1 A one\n  1 Axe\n  1 -"))
  var dearer = copy before.tables
  dearer.set_value(item_named(dearer, "Axe"), 9)
  expect Survey(dearer, before.chests).average(EntryId(0)) == Fraction(9, 2)
}

test "a link is a fresh roll of its chest, as that is now" {
  before =
    Survey(outline("1 A all\n  1 >B\n  1 >B\n1 B one\n  1 Axe\n  1 -\n1 C one\n  1 >A\n  1 -"))
  (a, c, axe) = (EntryId(0), EntryId(6), ItemId(0))
  expect before.chance(a, axe) == Fraction(3, 4) and before.average(a) == Fraction(3)
  expect before.chance(c, axe) == Fraction(3, 8) and before.items_in(c) == [axe]

  var edited = copy before.tables
  edited.set_weight(5, 2)
  expect Survey(edited, before.chests).chance(c, axe) == Fraction(5, 18)
  edited.set_value(axe, 30)
  expect Survey(edited, before.chests).average(c) == Fraction(10)
}

// The model below knows nothing of rolls. It puts a copy of its chest in each link's place.

fn lines_of(whole: Tables, chest: EntryId) -> List<Entry> {
  start = whole.entries.find_where(entry => entry.id == chest) else panic("a link has no chest")
  copy whole.entries[start..whole.end_of(start)]
}

// The copies keep the ids of their originals.
fn written_out(whole: Tables, chest: EntryId) -> List<Entry> {
  lines_of(whole, chest).flat_map(line => {
    :link(linked) = line.content else return [line]
    written_out(whole, linked).map(inner => Entry {
      ..inner,
      depth: line.depth + inner.depth,
      weight: if inner.depth == 0 { line.weight } else { inner.weight },
    })
  })
}

// Whether the chest is the entry, or would be written out inside it.
fn has_inside(whole: Tables, entry: EntryId, chest: EntryId) -> Bool {
  lines_of(whole, entry).any(
    line => line.id == chest or (line.content is :link(linked) and has_inside(whole, linked, chest))
  )
}

fn expect_odds_of_copies(linked: Survey) {
  for rated in linked.chests {
    chest = rated.chest.id
    lines = written_out(linked.tables, chest)
    expected = Odds.of(Tables.of(lines, linked.tables.items).chests()[0])
    expect linked.average(chest) == expected.average
    expect linked.items_in(chest).sorted_by(item => Int(item))
      == expected.chances.keys().sorted_by(item => Int(item))
    for item, _ in linked.tables.items {
      expect linked.chance(chest, item) == expected.chance_of(item)
      listing = lines.filter(line => line.content == :item(item))
      expect linked.tables.listings(chest, item) == Set.of(listing.map(line => line.id)).size
    }
  }
}

type Change =
  | link(chest: u8)
  | make_chest
  | copy_chest(link: u8)
  | move(place: u8)
  | delete
  | weight(SmallWeight)
  | value(SmallWeight)

// Makes the change at this position if it's allowed, and checks that it's refused only if it isn't.
fn try_change(edit draft: Tables, at: Size, change: Change, edit ids: Ids) {
  entry = copy draft.entries[at]
  chests = draft.entries.filter(line => line.depth == 0)
  match change {
    :link(choice) => {
      chest = chests[choice % chests.size]
      name = draft.name_of(chest)
      if has_inside(draft, chest.id, draft.chest_of(at)) {
        expect draft.add_link(at, name, edit ids) fails :looping_link
      } else {
        _ = draft.add_link(at, name, edit ids)
      }
    }
    :make_chest => if draft.entries[at..].find_where(line => line.depth > 0 and line.is_group())
        is some(below) {
      draft.rename_group(at + below, "Made{Int(draft.entries[at + below].id)}")
      draft.make_chest(at + below, edit ids)
    }
    :copy_chest(choice) => {
      links = List
        .filled_by(draft.entries.size, line => Size(line))
        .filter(line => draft.entries[line].content is :link(_))
      if not links.is_empty() {
        draft.copy_linked_chest(links[choice % links.size], edit ids)
      }
    }
    :move(choice) => if entry.depth > 0 {
      places = draft.places_for(at)
      for chest in chests {
        expect places.any(place => place.group == chest.id) != has_inside(draft, entry.id, chest.id)
      }

      draft = draft.moved(at, places[choice % places.size].slot)
    }
    :delete => if chests.any(
      chest => chest.id != entry.id and entry.depth == 0 and has_inside(draft, chest.id, entry.id)
    ) {
      expect draft.delete(at) fails LinkedFrom { .. }
    } else if entry.depth > 0 or chests.size > 1 {
      draft.delete(at)
    }
    :weight(weight) => if entry.depth > 0 { draft.set_weight(at, weight) }
    :value(gold) => if entry.content is :item(item) { draft.set_value(item, gold) }
  }
}

test "whatever is edited, links give the odds of copies, make no loop and are saved" (
  chests: [(Kind, [Line; 3]); 4],
  steps: [(u8, Change); 8],
) {
  set_time_limit(120s)

  // Two chests link to the first, and the last reaches it through one of them.
  links = ["", "\n  2 >C0", "\n  3 >C0", "\n  1 >C2"]
  texts = List.filled_by(4, at => {
    text = generated_chest(chests[at].0, chests[at].1)
    "1 C{at}{text.trim_prefix("1 Bag")}{links[at]}"
  })

  var current = Survey(outline([1, 0, 3, 2].map(at => texts[at]).join("\n")))
  var ids = Ids.after(current.tables)
  for (target, change) in steps {
    var draft = copy current.tables
    try_change(edit draft, target % draft.entries.size, change, edit ids)
    expect Set.of(draft.entries.map(entry => entry.id)).size == draft.entries.size
    next = Survey(draft, current.chests)
    expect_odds_of_copies(next)
    if change is :make_chest | :copy_chest(_) {
      for before in current.chests {
        expect next.rated(before.chest.id).map(after => after.roll()) == before.roll()
      }
    }

    current = next
  }

  saved = document.encode(Design(Frozen.of(current)), [])
  reopened = document.decode(saved).0
  expect document.encode(reopened, []) == saved
  expect reopened.survey.chests.map(rated => rated.odds) == current.chests.map(rated => rated.odds)
}
