// Pieces of a tables.json, for the scripts in this folder.

pub fn line(kind: Str, depth: Int, name: Str, rule: Str? = none, weight: Int = 1) -> Text {
  ending = if rule is some(text) { ", \"rule\": {text}" } else { "" }
  "\{\"type\": \"{kind}\", \"depth\": {depth}, \"weight\": {weight}, \"name\": \"{name}\"{ending}}"
}

pub fn document(items: [Text], outline: [Text]) -> Text {
  "\{\"items\": [{items.join(",")}], \"outline\": [{outline.join(",")}]}"
}
