// The tables that a new folder starts with.
import ./design { Design }
import ./survey { Survey }
import ./tables { Content, Entry, EntryId, Gold, Group, Item, ItemId, Name, Rule, Tables, Weight }

type Builder { entries: List<Entry> = [], items: Map<ItemId, Item> = Map() }

fn Builder.add(edit self, depth: Size, weight: Weight, take content: Content) {
  @entries.push(Entry { id: EntryId(@entries.size), depth, weight, content })
}

fn Builder.group(edit self, depth: Size, weight: Weight, take name: Name, rule: Rule) {
  @add(depth, weight, :group(Group { name, rule }))
}

fn Builder.item(edit self, depth: Size, weight: Weight, take name: Name, value: Gold) {
  id = @items.keys().first_where(known => @items[known].name == name) else ItemId(@items.size)
  @items[id] = Item { name, value }
  @add(depth, weight, :item(id))
}

pub fn sample_tables() -> Tables {
  var sample = Builder {}
  sample.group(0, 1, "Goblin chest", :all)
  sample.item(1, 1, "Copper coins", 5)
  sample.group(1, 1, "Gear", :one)
  sample.add(2, 4, :nothing)
  sample.item(2, 3, "Potion", 20)
  sample.group(2, 3, "Weapons", :one)
  sample.item(3, 6, "Rusty dagger", 8)
  sample.item(3, 3, "Iron sword", 40)
  sample.item(3, 1, "Flame sword", 600)
  sample.group(1, 1, "Supplies", :draw(2))
  sample.item(2, 5, "Torch", 1)
  sample.item(2, 3, "Rope", 2)
  sample.item(2, 2, "Potion", 20)

  sample.group(0, 1, "Dragon hoard", :all)
  sample.item(1, 1, "Gold bars", 500)
  sample.group(1, 1, "Gems", :draw(2))
  sample.item(2, 6, "Garnet", 50)
  sample.item(2, 3, "Sapphire", 250)
  sample.item(2, 1, "Diamond", 1000)
  sample.group(1, 1, "Relics", :one)
  sample.add(2, 39, :nothing)
  sample.item(2, 10, "Flame sword", 600)
  sample.item(2, 1, "Dragon egg", 9000)

  Tables.of(sample.entries, sample.items) catch _ { panic("the sample is an outline") }
}

pub fn sample_design() -> Design {
  Design(Frozen.of(Survey(sample_tables()))) catch _ { panic("the sample's draws are small") }
}
