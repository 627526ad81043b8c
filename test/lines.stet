// Pieces of a tables.json, for the scripts in this folder. A name must need no escapes.

pub const pick_one = `"one"`
pub const give_all = `"all"`

pub fn draw(count: Int) -> Text { "\{\"draw\": {count}}" }

pub fn chest(name: Str, rule: Str) -> Text {
  "\{\"type\": \"chest\", \"name\": \"{name}\", \"rule\": {rule}}"
}

pub fn group(depth: Int, name: Str, rule: Str, weight: Int = 1) -> Text {
  entry("group", depth, weight, ", \"name\": \"{name}\", \"rule\": {rule}")
}

pub fn item(depth: Int, name: Str, weight: Int = 1) -> Text {
  entry("item", depth, weight, ", \"name\": \"{name}\"")
}

pub fn link(depth: Int, name: Str) -> Text { entry("link", depth, 1, ", \"name\": \"{name}\"") }

pub fn nothing(depth: Int, weight: Int = 1) -> Text { entry("nothing", depth, weight, "") }

fn entry(kind: Str, depth: Int, weight: Int, rest: Str) -> Text {
  "\{\"type\": \"{kind}\", \"depth\": {depth}, \"weight\": {weight}{rest}}"
}

// Returns one of the document's `items`.
pub fn worth(name: Str, gold: Int) -> Text { "\{\"name\": \"{name}\", \"value\": {gold}}" }

pub fn document(items: [Text], outline: [Text]) -> Text {
  "\{\"items\": [{items.join(",")}], \"outline\": [{outline.join(",")}]}"
}
