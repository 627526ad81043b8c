# Reviews
Bugs 1 to 4 below have been fixed, and opening a folder now mentions a rescue inside a rescue. The owner has settled bug 5 and the other questions: the program stays as built.

## 2027-01-09, of 4035210
I ran the built program on a terminal, and found three bugs. None is in the arithmetic.

I also tried these, and found nothing wrong:
- "1 in N" on the screen against a separate model, for 150 generated files with draws, links and locks, and at the edges of its rounding (20/21, 99.95, 100.5, 9,999,999.5 and 22,499,999.6).
- 40 runs of random keys, odd names and window sizes, reopening whatever they saved or rescued.
- Two designers saving at once, a file cut short, a folder removed while open, and a folder reached through a symbolic link. A `tables.json` that links outside its folder is refused.
- Undo and redo from the odds, renaming onto an unlisted item, carrying an entry out of a linked chest, the largest value, and ten links to a draw of 10 from 30.

### Bug 1: closing the terminal loses unsaved work on large linked tables
**Input.** Make `loot/tables.json` (250 KB), in which 300 chests share a table of 2,000 items:

```python
import json
items = [{"name": f"Item {i}", "value": 10} for i in range(2000)]
outline = [{"type": "chest", "name": "Pool", "rule": "one"}]
outline += [{"type": "item", "depth": 1, "weight": i % 1000 + 1, "name": f"Item {i}"} for i in range(2000)]
for c in range(300):
    outline += [{"type": "chest", "name": f"Chest {c}", "rule": "one"},
                {"type": "link", "depth": 1, "weight": 1, "name": "Pool"},
                {"type": "nothing", "depth": 1, "weight": 50}]
json.dump({"items": items, "outline": outline}, open("loot/tables.json", "w"))
```

Open it, and press `↓` and `+`. Each takes well under a second. Then close the terminal.

**Right answer.** The changes are in `loot/recovered-1`, or are printed. README.md promises that after a signal, and rule 6 says that work isn't lost.

**What it did.** It left no recovered folder, so the work was gone. With SIGTERM, on a file like it with random weights, it ended after five seconds with "stopped: the grace period after a signal ran out", and saved and printed no tables. With 200 chests, that left a `recovered-1` with only a hidden temporary file. Ctrl-C does rescue the file above, in ten seconds, and SIGTERM rescued 100 chests of 1,000 items in just over one. A slower machine would lose smaller tables.

### Bug 2: the odds' last row can show one item's chance under another's name
**Input.** At 80 columns and 24 rows, a chest picks one of a Nothing of weight 2,000,000; a Potion of fire, a Potion of frost, a Potion of luck, a Potion of mana, a Potion of might and a Sword, each of weight 1; and a "Sword +1" of weight 1,000. Open it, press `%`, and press `+` on the Nothing.

**Right answer.** The row for "Sword +1" has its whole name, shows that it's cut, or is out of sight. Rule 8 says that I can always tell which item a chance belongs to.

**What it did.** The last two rows both read "Sword", with no "…". One is a thousand times as likely as the other:

    Sword 1 in 2,001,006 1 in 2,001,007 4,607,488
    Sword     1 in 2,001     1 in 2,001     4,607

Scrolling shows the rest, but the odds can't be scrolled while an entry is carried. To see it then, add an empty group of weight 1 at the end of the file, press `%`, pick up "Sword +1" and press `→`.

Percentages have it too. Take nine items of weight 1, "Ancient dragon scale armor of fire", "… of frost" and so on, and change a Nothing beside them from 2,000,000 to 1,000,000. The last row reads just "Ancient dragon scale".

### Bug 3: a rare item has no figures at all in "1 in N", in a half-empty pane
**Input.** At 80 columns and 24 rows, a chest picks one of a Nothing of weight 2,000,000; Potions of fire, frost, haste, healing, luck and mana (named "Potion of fire" and so on), each of weight 10,000; and a Whelp of weight 1. Open it, press `%`, and press `+` on the Nothing.

**Right answer.** The Whelp was "1 in 2,060,001" and is "1 in 2,060,002", with 4,743,329 under "9 in 10". The ticket asks for just such chances, and NOTES.md allows "…" under Chance only below 80 columns.

**What it did.** All seven rows are in sight, with ten blank lines under them, and the Whelp's three figures are missing. They stay so until it's selected in the odds.

    Item                     Was   Chance 9 in 10
    Potion of mana      1 in 206 1 in 206     474
    Whelp                      …        …       …

### For the owner to decide
- **Should a shortened "9 in 10" round up?** For a chance of 1/4,550,000, the column has "~1.0e7", and the true count is 10,476,762. NOTES.md allows that, but ten million chests aren't enough by rule 4.
- **Should opening a folder mention a rescue inside a rescue?** After "Someone else has changed tables.json", edit again and close the terminal. The newest work is then in `loot/recovered-1/recovered-1`, and opening `loot` names only `recovered-1`. Removing that, as README.md suggests once it isn't needed, removes both.
- **Should reports be shorter for shared tables?** In tables like bug 1's, saving one changed weight takes seven seconds, and takes `tables.json` from 250 KB to 76 MB. Every report is kept.
- **Should work be kept as I go?** SIGKILL loses everything since the last save, as README.md says.
- **Should a prompt ever show part of a number?** For an "Ancient dragon scale armor of the north" worth 125,000 gold, the title of `v` ends in "(now 1…". Rule 9 covers only the odds.

## 2027-01-09, a second look, of 2e3cf3a
I ran the built program on a terminal, looking where the review above didn't, and found two more bugs. The code hasn't changed since that review.

I also tried these, and found nothing wrong:
- 100 runs of random keys, each typed one at a time, typed ahead in one burst, and typed at another window size. All three gave the same tables and reports, and undoing everything gave the sample back.
- Ctrl-Z followed by `fg`, `bg`, `kill`, `exit` or closing the terminal. Also SIGQUIT, two signals in a row, and SIGTERM during a save. Each rescued the work.
- A save that fails at a limit on the file's size and is tried again, a file with a byte-order mark and CRLF, and a `tables-report.txt` that links outside its folder.
- Pasting into prompts and into the outline, Persian and emoji names, and the message about rescued work after a resize.
- 3,000 linked chests, `d` with 100,000 changed chances, reopening a file of 231 MB, and saving and reopening a lock on a draw of 10 from 30.

### Bug 4: a second Ctrl-C loses all unsaved work
**Input.** Make `loot/tables.json` with bug 1's script, but with 500 items and 50 chests (58 KB). Open it from a shell, and press `↓` and `+`. Press Ctrl-C twice, a fifth of a second apart.

**Right answer.** The changes are in `loot/recovered-1`, or are printed. README.md promises that after Ctrl-C or a signal, and rule 6 says that work isn't lost.

**What it did.** The shell showed only `^C`. There was no recovered folder, no tables were printed, and nothing said that the work was gone. Closing the terminal in place of the second Ctrl-C lost it too. Each did so in five tries of five.

One Ctrl-C alone rescues this file in half a second, and one of 1,000 items and 100 chests in two seconds. Meanwhile the editor has gone and nothing is printed, so it's natural to press again. With 200 items and 20 chests, two presses 30 ms apart lost the work, and the sample survived that.

This isn't bug 1, since no time limit runs out. Two SIGTERMs, or just closing the terminal, rescue the same file.

### Bug 5: the outline shows two items' chances under the same name
**Input.** At 110 columns, a chest holds a group Armor, which picks one of "Ancient dragon scale armor of fire", of weight 1, and "Ancient dragon scale armor of frost", of weight 99. Open it.

**Right answer.** The two lines can be told apart. Rule 8 says that I can always tell which item a chance belongs to, and NOTES.md says that a name that could be taken for another item's wraps instead. Neither is limited to the odds.

**What it did.** Both names lose the part that differs. The harm is small, since selecting a line gives its name, and the odds have both in full.

    Entry                           Wt Chosen
        Ancient dragon scale armor…  1  1.00%
        Ancient dragon scale armor… 99 99.00%

### For the owner to decide
- **Should a new value be refused as too slow?** Take 40 chests that each draw 10 of the same 30 items, with random weights up to 1,000. Changing a weight takes under a second. But `v` on an item waits 20 seconds and is refused, though a value alters no chance. NOTES.md allows that, and the value can then be changed only in the file.
- **Should undo have a limit on memory?** In bug 1's tables, 50 presses of `+` took the program from 75 MB to 3.4 GB. With 1,000 items and 100 chests, each takes 8 MB. If the system kills the program for that, nothing is rescued.
- **Should a carried item's own chance always be in sight?** At 80 by 24, carry a Zweihander from one chest of 20 other items to another, all of whose names come before it. Each chest shows six rows, neither has the Zweihander, and the odds can't be scrolled until it's dropped. If the chests' names differ only after 43 letters, the two titles are the same as well.
- **Should a `tables.json` that links to a file in its own folder open?** It does, but every save then fails with "access is denied". That the link is the cause is said only after the screen closes. Ctrl-C rescues the work.
- **Should names that look the same be one item?** "Iron sword" pasted with a no-break space is a second item, so the odds have two rows that read "Iron sword", with different chances. A zero-width space does the same, and is accepted by itself as a name.
