// What the designer is told when an edit would break locks.
import ./design { Breach, Design }
import ./figures
import ./fraction { Fraction }

// A fraction that's longer than this comes after the list of locks, so that it can't bury them.
const max_columns_in_list = 20

// More locks than this get one line each, so that they're in sight on a screen of 24 rows.
const few_locks = 4

// What was refused, and what the designer has to do before unlocking. The entry of a refused move
// is still being carried, and l does nothing until it's put back.
pub table Attempt | noun: Str | first_step: Str {
  editing         | "edit"    | ""
  moving          | "move"    | "cancel the move, "
}

pub fn describe(design: Design, breaches: [Breach], attempt: Attempt) -> List<Text> {
  var lines: List<Text> = ["This {attempt.noun} would alter a locked chance."]
  for breach in breaches {
    name = design.describe(breach.lock)
    rounded = figures.rounded_apart(breach.lock.chance, breach.after, figures.percent)
    before = as_listed(breach.lock.chance, rounded.0)
    after = as_listed(breach.after, rounded.1)
    if breaches.size <= few_locks {
      lines.append(["", name, "  Before: {before}", "  After:  {after}"])
    } else {
      lines.push("{name}: {before} → {after}")
    }
  }

  lines.append(["", "To allow it, {attempt.first_step}select the item and unlock it with l."])
  for breach in breaches {
    if fits_in_list(breach.lock.chance) and fits_in_list(breach.after) { continue }
    lines.append([
      "",
      "{design.describe(breach.lock)}, exactly",
      "  Before: {breach.lock.chance.exact()}",
      "  After:  {breach.after.exact()}",
    ])
  }

  lines
}

fn fits_in_list(chance: Fraction) -> Bool {
  figures.exact_within(chance, max_columns_in_list) is not none
}

fn as_listed(chance: Fraction, rounded: Str) -> Text {
  if fits_in_list(chance) { figures.both_forms_in_full(chance, rounded) } else { rounded }
}
