# Notes

## Open questions about the spec
There are none.

## Rules that must always hold
1. Every chance, average and "1 in N" that I see is worked out from exact fractions, and never from
   a rounded figure. A rounded one never looks impossible or certain when it isn't.
2. An item that I list in several branches counts once in its chance of appearing.
3. A chance that I've locked stays as it is. An edit that would alter it is refused, changes
   nothing, and shows me each broken lock's before and after, ahead of any long fraction.
4. The number of chests is enough for nine players in ten, and one fewer isn't.
5. Moving an entry never loses it, doubles it or leaves its contents behind.
6. A link gives exactly the odds that a copy of its chest, as it is now, would give in its place. So
   neither `e` nor `o` changes any chance or average in the chests that I already had.
7. No chest ever contains itself, and no link is ever left without its chest.
8. Adding or renaming a chest, or making one from a group, never gives it another chest's name.
9. I can always tell which item a chance belongs to, whatever I've done before on that screen. No
   row of the odds reads as another item's, wherever it is in the pane.
10. A number in the odds, a group's rule and the chances in a lock's warning are never shown in part.
11. Switching between percentages and "1 in N" is no edit. It changes no table or lock, leaves
    nothing to save, and is no step of undo.
12. My work isn't lost: a save is whole or doesn't happen, and never overwrites someone else's.
13. Each save comes with a report of everything that differs from the tables as they were last
    opened or saved.
14. Once the program has begun to rescue my work, no Ctrl-C, closed terminal or signal that it can
    catch stops it finishing, however large my tables are.
15. When I open a folder, I'm told of all the rescued work in it, at any depth, even if its tables
    can't be opened.

## Other rules

### Groups, items and chests
- "Without repeats" means no child twice. Two children that both list an item can both give it.
- A group with no children can still be chosen, and gives nothing. A draw of more children than the
  group has gives all of them.
- The average value counts every copy of an item.
- A weight is a whole number from 1 to 1,000,000,000. A value is a whole number of gold, 0 or more.
- An item has one name and one value, however often it's listed. One that's no longer listed keeps
  its value, for when it's added again, until another item is renamed to its name.
- Case doesn't count in the name of an item or a chest. The kind of space does, so a name with a
  no-break space is another name.
- There's always at least one chest. A chest can't be moved, and a group becomes one only by `e`.
- A chest may always keep its name or change its case, a deleted chest's name is free, and groups
  inside chests may share any name. A file that already has two chests of one name opens, takes edits
  and saves, and undo can bring such a pair back.

### Links
- Two links to one chest are separate rolls, and separate children in a draw.
- "Listed in 2 places" counts the lines of the chest and of every chest that it reaches, each once.
  The Chosen column is relative to the line's own chest.
- `i` keeps its prompt open, and says why, if no chest has the name, several do, or the link would
  make a loop.
- The refusal to delete a linked chest names those that link to it directly if their whole names
  fit, and otherwise counts them.
- On a link, `r` and `t` say to select its chest first. On the wrong kind of line, `e` and `o` say
  what to select.
- `o` copies no locks, and links inside the copy stay links.

### Moves, locks and undo
- A moved entry keeps its weight. Locks are checked where it's dropped, and not on the way there.
- A carried entry skips every place where it, or a link inside it, would make a loop.
- A lock is on one item's chance in one chest. It follows the item when that's renamed.
- In a refusal, a fraction of up to 20 characters is beside its percentage, and longer ones follow
  the list of locks. If more than four locks would break, each gets one line.
- Undo has no limit. It lasts for the run, and goes back past a save.

### Limits on the calculation
- A draw is refused if its children's weights make over 10,000 different sums, if its common
  denominator has over 40,000 bits, or if it takes over 5 million steps. Drawing 10 of 30 children
  with weights up to 1,000 normally fits. A carried entry skips a group that it would take past a
  limit.
- The limit of 20 seconds is on every edit, even a new value. A carried entry that meets it stays
  where it is, and the next key skips that group. Opening has no time limit, since saved tables must
  open on a slower machine too.

### Figures
- In "1 in N", N is rounded once, to the nearest, with a half going up. Below 100 it has one decimal
  place, without ".0". From 100 it's a whole number with commas, and if that would be ten million or
  more, the exact N is shortened: 22,499,999.6 is "~2.2e7".
- A count of chests such as "~2.3e36" is rounded to the nearest, so it can be a little under the true
  one.
- `%` does nothing while a page or the question about quitting is open, and in a prompt it's a
  character.

### The odds
- The Was column compares with the last save, or during a move, with the odds before it.
- The columns get their room in this order. One is left out if its figures or its heading would leave
  the names fewer cells than are given here. No column but Chance leaves them more than they need.
  1. Chance leaves four cells, or five as "1 in N". A "1 in N" that doesn't fit is "…".
  2. Was leaves eight, so from 80 columns it always fits.
  3. "9 in 10" leaves twelve beside Was, at any width, and otherwise eight. Below 80 columns it goes
     ahead of Was if the two together would leave fewer than eight.
  4. Gold, which is shown from 107 columns, leaves eight.
  5. Exactly leaves the names whole. A fraction that doesn't fit is "…".
- The columns suit the rows in sight, and any that narrower figures would bring into sight. From 80
  columns, every row in sight has its figures under each of Was, Chance and "9 in 10" that's shown.
- A name that's too long is shortened, or wraps onto more lines if it could then be taken for another
  item's.
- A row that doesn't fit whole at the top or the foot is out of sight, which can leave blank lines.
  Only a row that's taller than the pane is cut, and its last line ends in "…".
- The odds can't be scrolled during a move, so a carried item's own row may be out of sight.

### The outline and the lines under it
- In the outline, a group's or a chest's name is shortened to keep its rule whole. If the rule has no
  room beside four letters of the name and "…", it's left out. Two names may be cut alike, since
  selecting a line says which it is.
- A line under the outline that's too long first leaves out its fractions. Then its names are
  shortened in the middle, keeping three letters or more at each end, and whatever sets them apart
  from the other items and groups. Then it's worded more briefly, as "Gear: pick one.". At last it
  wraps, or gives its number of chests as the odds do. Enter and a refusal give the whole name.
- A move's warning names its lock's chest if that isn't on show. It makes room in the same way, and
  then leaves out the chest. If the two chances still don't fit, it says that the chance would change,
  and leaves the figures to the refusal.
- A prompt's title is cut at its end, even in a number.

### Saves and reports
- A report lists the net differences, so an edit that was undone isn't in it. It gives a fraction of
  more than about 50 digits as a decimal, with enough places to show the change. In its odds, an
  item or a chest that no longer exists is marked "(deleted)".
- A report marks a link with "→". It gives `e` as a deleted group, an added link and an added chest
  that the contents moved to, and `o` as a deleted link and added entries. Renaming a chest is one
  change, however many links follow it.
- A save with no changes adds no report, unless it's the first. The first report in a new folder
  compares with the sample.
- After a save fails, the tables count as unsaved until one succeeds, even if you undo, since the
  file may have been replaced all the same.
- A `tables.json` that's a symbolic link to a file in its own folder opens, but can't be saved. One
  that leads out of the folder doesn't open.

### Signals and rescued work
- After a signal and its rescue, the program ends by that signal. One that comes during a rescue is
  dropped, as is Ctrl-Z, so after Ctrl-C the exit code is still 130. One that comes while the editor
  is busy, as with a long save, waits for it.
- Rescued work is each recovered-N that has a file named `tables.json`, whatever that holds, and
  that's directly inside the folder or another recovered-N. N is any run of digits. A recovered-N is
  looked inside even if it has no tables, but not if it's a symbolic link. Anything that can't be
  looked at is passed over, and opening changes nothing on disk.
- Rescued work is named by its path from the opened folder, in the order of the numbers, with what's
  inside a folder straight after it. If the paths don't all fit, they're counted. An error that stops
  the tables opening always names them all.
