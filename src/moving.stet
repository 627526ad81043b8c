// Moving an entry, with its contents, to another place in the outline.
part of tables

// A place for a line that isn't a chest: before the line at this position, and this deep.
pub data Slot { at: Size, depth: Size }

// A line put in an open slot is in a group, and doesn't adopt the lines that follow it.
fn is_open(entries: [Entry], slot: Slot) -> Bool {
  slot.at <= entries.size
    and 1 <= slot.depth <= max_depth_at(entries, slot.at)
    and (slot.at == entries.size or entries[slot.at].depth <= slot.depth)
}

// Returns the lines that are left when the entry at this position is lifted out.
fn Tables.lines_without(self, at: Size) -> List<Entry> {
  require at < @entries.size
  claim result == @entries[..at] + @entries[@end_of(at)..]
  claim every line in 0..result.size { is_in_outline(result, line) }

  @entries[..at] + @entries[@end_of(at)..]
}

// A slot, the group that it's in, and whether it comes before all of that group's children.
pub data Place { slot: Slot, group: EntryId, is_top: Bool }

// Returns every place that the entry at this position can be moved to, from the top down. They're
// places in the outline without it, so none is inside it, and none would make a loop.
pub fn Tables.places_for(self, at: Size) -> List<Place> {
  rest = @lines_without(at)
  looping = @chests_inside(at)
  var places = List<Place>(), ancestors = List<EntryId>()
  for line, above in rest {
    ancestors.truncate(above.depth)
    ancestors.push(above.id)
    if looping.has(ancestors[0]) { continue }
    shallowest = if rest.get(line + 1) is some(below) { max(below.depth, 1) } else { 1 }
    for depth in reverse shallowest..=max_depth_at(rest, line + 1) {
      slot = Slot { at: line + 1, depth }
      places.push(Place { slot, group: ancestors[depth - 1], is_top: depth > above.depth })
    }
  }

  places
}

// Returns the lines with the first at this depth, and the others as far below it as they were.
fn indented(lines: [Entry], depth: Size) -> List<Entry> {
  require lines.size > 0
  claim result.size == lines.size
  claim every at in 0..lines.size {
    result[at].depth - depth == lines[at].depth - lines[0].depth
      and is_same_entry(result[at], lines[at])
  }

  lines.map(line => Entry { ..line, depth: depth + (line.depth - lines[0].depth) })
}

spec fn is_same_entry(a: Entry, b: Entry) -> Bool {
  a.id == b.id and a.weight == b.weight and a.content == b.content
}

// Returns the tables with the entry at this position in the slot of one of its `places_for`.
pub fn Tables.moved(self, at: Size, slot: Slot) -> Tables {
  require at < @entries.size and is_open(@lines_without(at), slot)
  spec end = @end_of(at)
  spec landed = slot.at + (end - at)
  claim result.entries.size == @entries.size and result.items == @items

  // The entry arrives in the slot with all of its contents, in their order and nesting.
  claim every line in at..end {
    arrived = result.entries[slot.at + (line - at)]
    is_same_entry(arrived, @entries[line])
      and arrived.depth - slot.depth == @entries[line].depth - @entries[at].depth
  }

  // It gains no contents, and every other line is as it was.
  claim landed == @entries.size or result.entries[landed].depth <= slot.depth
  claim result.entries[..slot.at] + result.entries[landed..] == @entries[..at] + @entries[end..]

  rest = @lines_without(at)
  lifted = indented(@entries[at..@end_of(at)], slot.depth)
  Tables { entries: rest[..slot.at] + lifted + rest[slot.at..], items: @items }
}
