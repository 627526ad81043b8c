// Which rows of the odds are in sight, and how their names wrap.
part of odds_pane

// The rows that are in sight, from `first` on. `names` has the lines of each one's name.
data Window { first: Size, names: List<List<Text>>, columns: Map<Column, Cells> }

fn Window.end(self) -> Int { @first + @names.size }

// Scrolls no further from `last_first` than it takes to show the selected row, and then back for as
// long as that keeps the last row in sight.
fn Sheet.scroll_to_selected(self, selected: Size, last_first: Size) -> Window {
  least = last_first.clamp(max(0, selected + 1 - @height), selected)
  var window = @window_at(least)
  if window.end() <= selected {
    firsts = List.filled_by(selected - least, at => least + at)
    skipped = firsts.partition_point(first => @window_at(first).end() <= selected)
    window = @window_at(least + skipped)
  }

  while window.end() == @rows.size and window.first > 0 and window.names.size < @height {
    earlier = @window_at(window.first - 1)
    if earlier.end() < @rows.size { break }
    window = earlier
  }

  window
}

// The columns' widths depend on the rows in sight, and those depend on how the names wrap. So this
// measures all the rows that could be in sight, and then just enough to cover those that are.
fn Sheet.window_at(self, first: Size) -> Window {
  candidates = @rows[first..].first_items(@height)
  cautious = @fill_with_rows(first, @columns_for(candidates))
  for count in cautious.names.size..candidates.size {
    window = @fill_with_rows(first, @columns_for(candidates[..count]))
    if window.names.size <= count { return window }
  }

  cautious
}

// Takes as many whole rows as fit under these columns.
fn Sheet.fill_with_rows(self, first: Size, take columns: Map<Column, Cells>) -> Window {
  var names = List<List<Text>>(), used = 0
  for row in @rows[first..].first_items(@height) {
    lines = @wrapped_name(row, columns[:item].width)
    used += lines.size
    if used > @height and not names.is_empty() { break }
    names.push(lines)
  }

  Window { first, names, columns }
}

// A name that's too long is shortened, unless it could then be mistaken. If it has to wrap onto
// more lines than the pane has, the last ends in "…".
fn Sheet.wrapped_name(self, row: Row, width: Size) -> List<Text> {
  label = @label(row)
  if tui.display_width(label) <= width or not @is_mistakable(row, tui.truncate(label, width)) {
    return [label]
  }

  var lines = tui.wrap([Run { text: label }], width)
    .map(runs => "{runs.map(run => run.text).join("").trim_end()}")
  if lines.size > @height {
    lines.truncate(@height)
    lines[@height - 1].add("…")
  }

  lines
}

// Whether what's left of this row's label, once it's shortened, could be another row's.
fn Sheet.is_mistakable(self, row: Row, shortened: Str) -> Bool {
  start = shortened.trim_prefix(lock_mark).trim_suffix("…")
  @rows.any(
    other => other.item != row.item and @app.tables().item(other.item).name.starts_with(start)
  )
}
