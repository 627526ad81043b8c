// What the designer is told when an edit would break locks.
import ./design { Breach, Design }
import ./figures
import ./fraction { Fraction }

// A fraction that's longer than this comes after the list of locks, so that it can't bury them.
const short_columns = 20

// More locks than this get one line each, so that they're in sight on a screen of 24 rows.
const few_locks = 4

// `action` is "edit" or "move".
pub fn describe(design: Design, breaches: [Breach], action: Str) -> List<Text> {
  var lines: List<Text> = ["This {action} would alter a locked chance."]
  for breach in breaches {
    name = design.describe(breach.lock)
    rounded = figures.rounded_apart(breach.lock.chance, breach.after, figures.percent)
    before = with_short_fraction(breach.lock.chance, rounded.0)
    after = with_short_fraction(breach.after, rounded.1)
    if breaches.size <= few_locks {
      lines.append(["", name, "  Before: {before}", "  After:  {after}"])
    } else {
      lines.push("{name}: {before} → {after}")
    }
  }

  // The entry of a refused move is still being carried, and l does nothing until it's put back.
  first = if action == "move" { "cancel the move, " } else { "" }
  lines.append(["", "To allow it, {first}select the item and unlock it with l."])
  for breach in breaches.filter(breach => is_long(breach.lock.chance) or is_long(breach.after)) {
    lines.append([
      "",
      "{design.describe(breach.lock)}, exactly",
      "  Before: {breach.lock.chance.exact()}",
      "  After:  {breach.after.exact()}",
    ])
  }

  lines
}

fn is_long(chance: Fraction) -> Bool { figures.exact_within(chance, short_columns) is none }

fn with_short_fraction(chance: Fraction, rounded: Str) -> Text {
  if is_long(chance) { rounded } else { figures.both_forms(chance, rounded) }
}
