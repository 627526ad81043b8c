# Notes

## Open questions about the spec
- Should "9 in 10" give way to the names below 80 columns too? The ticket gives that rule just after
  "From 80 columns". For now it does wherever it would be shown beside Was. In a pane that has no
  room for all three, Was still goes first.

## Rules that must always hold
1. Every chance and average that I see is worked out exactly, and a rounded one never looks
   impossible or certain when it isn't.
2. An item that I list in several branches counts once in its chance of appearing.
3. A chance that I've locked stays as it is. An edit that would alter it is refused, changes
   nothing, and shows me the before and after.
4. The number of chests is enough for nine players in ten, and one fewer isn't.
5. Moving an entry never loses it, doubles it or leaves its contents behind.
6. My work isn't lost: a save is whole or doesn't happen, and never overwrites someone else's.
7. Each save comes with a report of everything that differs from the tables as they were last
   opened or saved. So edits that I make to the file by hand are in no report.
8. I can always tell which item a chance belongs to, whatever I've done before on that screen.
9. Part of a number is never shown in the odds as if it were the number.
10. A refusal gives each broken lock's before and after ahead of any long fraction.
11. A group's rule, and the chances in a lock's warning, are never shown in part.
12. When I open a folder, I'm told of all the rescued work in it, at any depth, even if its tables
    can't be opened.
13. Adding or renaming a chest, or making one from a group, never gives it another chest's name.
14. A link gives exactly the odds that a copy of its chest, as it is now, would give in its place.
15. No chest ever contains itself, and no link is ever left without its chest.
16. Neither `e` nor `o` changes any chance or average in the chests that I already had.
17. Each "1 in N" is worked out from the exact chance, and never from a rounded one.
18. Switching between percentages and "1 in N" is no edit. It changes no table or lock, leaves
    nothing to save, and is no step of undo.
19. Once the program has begun to rescue my work, no Ctrl-C, closed terminal or signal that it can
    catch stops it finishing, however large my tables are.
20. No row of the odds reads as another item's, wherever it is in the pane.

## Other rules
- A lock stops every edit that would alter its chance, such as a new weight or a deletion, and not
  only a move. That includes an edit to a chest that the lock's chest reaches through links.
- "Without repeats" means no child twice. Two children that both list an item can both give it.
- A weight is a whole number from 1 to 1,000,000,000. A value is a whole number of gold, 0 or more.
- A draw's exact fractions can be too long to work out. It's refused if its children's weights make
  over 10,000 different sums, if its common denominator has over 40,000 bits, or if it takes over
  5 million steps. Drawing 10 of 30 children with weights up to 1,000 normally fits. A carried entry
  skips a group that it would take past a limit.
- An edit is also refused if its odds take over 20 seconds, as they can for large draws inside a
  draw. A carried entry then stays where it is, and the next key skips that group. Opening has no
  time limit, since saved tables must open on a slower machine too.
- A group with no children can still be chosen, and gives nothing. A draw of more children than the
  group has gives all of them.
- The average value counts every copy of an item, though its chance counts it once.
- An item has one name and one value, however often it's listed. Names that differ only in case are
  the same item. An item that's no longer listed keeps its value, for when it's added again, until
  another item is renamed to its name.
- There's always at least one chest. A chest can't be moved, and a group becomes one only by `e`.
- Case doesn't count in a chest's name either. A chest may always keep its name or change its case,
  a deleted chest's name is free, and groups inside chests may share any name. A file that already
  has two chests of one name opens, takes edits and saves, and undo can bring such a pair back.
- Two links to one chest are separate rolls, and separate children in a draw.
- "Listed in 2 places" counts the lines of the chest and of every chest that it reaches, each once.
  The Chosen column is relative to the line's own chest.
- `i` keeps its prompt open, and says why, if no chest has the name, several do, or the link would
  make a loop. A carried entry skips every place where it, or a link inside it, would make one.
- A chest that others link to can't be deleted. The refusal names those that link to it directly if
  their whole names fit, and otherwise counts them. Enter on the chest always names them.
- On a link, `r` and `t` say to select its chest first. On the wrong kind of line, `e` and `o` say
  what to select.
- `o` copies no locks, and links inside the copy stay links.
- A lock is on one item's chance in one chest. It follows the item when that's renamed.
- In a refusal, a fraction of up to 20 characters is beside its percentage, and longer ones follow
  the list of locks. If more than four locks would break, each gets one line.
- A moved entry keeps its weight. Locks are checked where it's dropped, and not on the way there.
- A report lists the net differences, so an edit that was undone isn't in it. It gives a fraction of
  more than about 50 digits as a decimal, with enough places to show the change. In its odds, an
  item or a chest that no longer exists is marked "(deleted)".
- A report marks a link with "→". It gives `e` as a deleted group, an added link and an added chest
  that the contents moved to, and `o` as a deleted link and added entries. Renaming a chest is one
  change, however many links follow it.
- A file that's damaged, has an unknown field, or was edited by hand so that a locked chance is wrong
  isn't opened, and is left as it is. Nor is one with a loop, or with a link that doesn't lead to
  exactly one chest. The error says which.
- Any signal that can be caught and would end the program, such as SIGUSR1, closes the screen and
  rescues my changes. The program then ends by that signal. One that comes during a rescue is
  dropped, as is Ctrl-Z, so after Ctrl-C the exit code is still 130. One that comes while the editor
  is busy, as with a long save, waits for it.
- Rescued work is each recovered-N that has a file named `tables.json`, whatever that holds, and
  that's directly inside the folder or another recovered-N. N is any run of digits. A recovered-N is
  looked inside even if it has no tables, but not if it's a symbolic link. Anything that can't be
  looked at is passed over, and opening changes nothing on disk.
- Rescued work is named by its path from the opened folder, in the order of the numbers, with what's
  inside a folder straight after it. If the paths don't all fit, they're counted. An error that stops
  the tables opening always names them all.
- In the outline, a group's or a chest's name is shortened to keep its rule whole. If the rule has no
  room beside four letters of the name and "…", it's left out.
- In the odds, a fraction is shown if it fits beside the whole names of the rows in sight, and is
  otherwise "…". If even the heading "Exactly" doesn't fit, that column is left out, and only then is
  a name shortened. Headings are whole. Well below 80 columns, Was and "9 in 10" are left out too.
- In the odds, a name that could be taken for another item's if it were shortened wraps onto more
  lines instead. The outline may cut two names alike, since selecting a line says which it is.
- A row of the odds that doesn't fit whole at the top or the foot is out of sight, which can leave
  blank lines. Only a row that's taller than the pane is cut, and its last line ends in "…".
- From 80 columns, every row in sight has its figures under each of Was, Chance and "9 in 10" that's
  shown. The columns suit the rows in sight, and any that narrower figures would bring into sight.
- A line under the outline leaves out a fraction that would make it too long. If the number of chests
  still doesn't fit, the line is worded more briefly, and at last gives it as the odds do, as "~2.3e36".
- If a line under the outline is too long even without its fractions, its names are shortened in the
  middle. A name keeps three letters or more at each end, and whatever sets it apart from the other
  items and groups. If that doesn't fit, the line is worded more briefly, as "Gear: pick one.", and
  at last wraps. Enter and a refusal give the whole name.
- A move's warning names its lock's chest if that isn't on show. Fractions are left out and names are
  shortened to make room, but the chest is left out before the two chances are.
- If a warning's two chances don't fit beside the shortened name, it says that the chance would
  change, and leaves the figures to the refusal.
- A count such as "~2.3e36" is rounded to the nearest, so it can be a little under the true one.
- `%` switches the Chance and Was columns of every chest, and nothing else. It does nothing while a
  page or the question about quitting is open, and in a prompt it's a character.
- In "1 in N", N is rounded once, to the nearest, with a half going up. Below 100 it has one decimal
  place, without ".0". From 100 it's a whole number with commas, and if that would be ten million or
  more, the exact N is shortened: 22,499,999.6 is "~2.2e7". Only a certain item reads "1 in 1", one
  whose N would round to that reads "1 in <1.1", and one that can't drop reads "never".
- "1 in N" is wider than a percentage, so Exactly and Gold give way sooner, and names are shortened
  sooner. From 80 columns, Was stays. Below 80, a long "1 in N" can push out Was and then "9 in 10",
  and one that doesn't fit under Chance is "…".
- Where Was, Chance and "9 in 10" together would leave the names fewer than twelve cells, and the
  names need more than is left, "9 in 10" is left out. The line under the outline still gives that
  count. Below 80 columns, if they'd leave fewer than eight, it's Was that's left out instead.
- The Was column compares with the last save, or during a move, with the odds before it.
- A save with no changes adds no report, unless it's the first. The first report in a new folder
  compares with the sample.
- After a save fails, the tables count as unsaved until one succeeds, even if you undo, since the
  file may have been replaced all the same.
- Undo has no limit. It lasts for the run, and goes back past a save.
