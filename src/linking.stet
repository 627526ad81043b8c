// Links from one chest to another.
part of tables

// A line of the chest `from` that links to the chest `to`.
data Link { from: EntryId, to: EntryId }

fn Tables.links(self) -> List<Link> {
  var links = List<Link>(), from = @entries[0].id
  for entry in @entries {
    if entry.depth == 0 { from = entry.id }
    if entry.content is :link(to) { links.push(Link { from, to }) }
  }

  links
}

// Returns the chests with each after all that it links to, or else some that make a loop.
pub fn Tables.link_order(self) -> graph.SortResult<EntryId> {
  chests = @entries.filter_map(entry => if entry.depth == 0 { entry.id } else { none })
  graph.dependency_order(chests, @links().map(link => (link.from, link.to)))
}
