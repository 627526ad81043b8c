// Links from one chest to another.
part of tables

// A line of the chest `from` that links to the chest `to`.
data Link { from: EntryId, to: EntryId }

fn Tables.links(self) -> List<Link> {
  var links = List<Link>(), from = @entries[0].id
  for entry in @entries {
    if entry.depth == 0 { from = entry.id }
    if entry.content is :link(to) { links.push(Link { from, to }) }
  }

  links
}

// Returns the chests with each after all that it links to, or else some that make a loop.
pub fn Tables.link_order(self) -> graph.SortResult<EntryId> {
  chests = @entries.filter_map(entry => if entry.depth == 0 { entry.id } else { none })
  graph.dependency_order(chests, @links().map(link => (link.from, link.to)))
}

// Returns these chests, and each that they link to, directly or through others.
pub fn Tables.reached_from(self, chests: [EntryId]) -> Set<EntryId> {
  by_chest = @links().group_by(link => link.from)
  graph.reachable(
    chests,
    chest => by_chest.get(chest).map(links => links.map(link => link.to)) else [],
  )
}

// Returns the names of the chests that link directly to this one.
pub fn Tables.names_linking_to(self, chest: EntryId) -> List<Text> {
  linking = Set.of(@links().filter(link => link.to == chest).map(link => link.from))
  @entries.filter(entry => linking.has(entry.id)).map(entry => @name_of(entry))
}

// Counts the lines that list the item in this chest and in all that it reaches, each once.
pub fn Tables.listings(self, chest: EntryId, item: ItemId) -> Size {
  reached = @reached_from([chest])
  var count: Size = 0, is_reached = false
  for entry in @entries {
    if entry.depth == 0 { is_reached = reached.has(entry.id) }
    if is_reached and entry.content == :item(item) { count += 1 }
  }

  count
}

// Returns the chests that would contain themselves if they held the entry at this position.
fn Tables.chests_inside(self, at: Size) -> Set<EntryId> {
  lines = @entries[at..@end_of(at)]
  @reached_from(lines.filter_map(line => if line.content is :link(chest) { chest } else { none }))
}

// Adds a link to the chest with this name, in any case, where `add` would. Returns its position.
pub fn Tables.add_link(edit self, near: Size, name: Str, edit ids: Ids) -> Size {
  require near < @entries.size

  named = @chests_named(name)
  if named.is_empty() { fail Mistake.no_such_chest }
  [chest] = named else fail Mistake.several_chests
  if @reached_from([chest]).has(@chest_of(near)) { fail Mistake.looping_link }
  @add(near, :link(chest), edit ids)
}

// Makes the group at this position a chest at the end, and puts a link to that in its place.
pub fn Tables.make_chest(edit self, at: Size, edit ids: Ids) {
  claim if fails { identical(self, old self) }

  spec line = old @entries[at]
  claim succeeds
    == (line.depth > 0
      and line.content is :group(made)
      and not any other in old @entries { is_chest_named(other, made.name) })

  entry = copy @entries[at]
  :group(group) = entry.content else fail Mistake.not_inner_group
  if entry.depth == 0 { fail Mistake.not_inner_group }
  if @has_chest_named(group.name) { fail Mistake.chest_name_taken }

  end = @end_of(at)
  var chest = indented(@entries[at..end], 0)
  chest[0] = Entry { ..chest[0], id: EntryId(ids.fresh()), weight: 1 }
  link = Entry { ..entry, id: EntryId(ids.fresh()), content: :link(chest[0].id) }
  @entries = @entries[..at] + [link] + @entries[end..] + chest
}

// Replaces the link at this position with a group that's a copy of its chest.
pub fn Tables.copy_linked_chest(edit self, at: Size, edit ids: Ids) {
  link = copy @entries[at]
  :link(chest) = link.content else fail Mistake.not_a_link

  start = @chest_line(chest)
  var lines = indented(@entries[start..@end_of(start)], link.depth)
  for edit line in lines { line.id = EntryId(ids.fresh()) }
  lines[0].weight = link.weight
  @entries = @entries[..at] + lines + @entries[at + 1..]
}
