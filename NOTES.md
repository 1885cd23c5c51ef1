# Notes

## Open questions
- Should `g` refuse a second row that another edit to spouts.txt hides? Rule 12 says so, but today it
  follows one of the two rows. A line that begins with "Spout", directly below a warning, hides any
  second row. Rewording the heading "Product" hides one that's typed out of line. Mending either
  would change an answer.

## Rules that must always hold
1. Every kilogram goes to exactly one product or to animal feed.
2. No stream is ever sent where its spout can't reach.
3. A blend is weighted by flow, and is judged exactly, before any rounding for display.
4. No suggestion or plan harms a grade. One that's within its limits stays within them, and fills at
   least as much of its order, even if it's already short.
5. A suggestion raises the day's value by just what it says, and no safe move or swap of unlocked
   spouts that pays is missed.
6. A plan never ranks below the arrangement that I have, or below the plan for a lower limit on
   turns. One that's called best possible is the best. Accepting it gives exactly the figures shown.
7. No plan, suggestion, move, swap, `g` or undo turns a locked spout.
8. Saving never damages my figures, or overwrites ones that changed while I was working.
   Two gaps are accepted. Another program's write can be lost if it opens streams.csv during a save.
   And a save only knows that the file was already open on Linux, for my own file on a local disk.
9. The printed settings are the arrangement that I accepted, with each spout on them once. No sheet
   is printed from figures that the tables had already replaced.
10. A spout whose setting differs from the last sheet that I printed is always marked.
11. `q` never leaves an out-of-date sheet behind without asking, going by the sheet and the tables as
    they were last read or written.
12. `g` changes no figure, and never chooses between two settings for one spout. It never says that
    I'm back at the sheet's settings unless every stream is, and one `u` gives back exactly the
    arrangement that it changed.
13. A reload never turns a spout, overrides a newer lane or removes a locked stream without saying so.

## Other rules
These are the ones that neither SPEC.md nor README.md gives.

**The tables**
- Figures are read exactly or refused: flows and orders have up to 3 decimals and go to a million,
  percentages up to 4 decimals, and prices up to 2 and go to a billion. None is negative.
- Names must differ by more than case. A grade's can't have a `|`.
- A spout reaches feed only if its reach says so.
- A table may be a symbolic link only to a file in the mill's folder, and nothing is saved or printed
  through a link.

**Grades and figures**
- A figure that's exactly on a limit or an order passes. Flour beyond an order earns the full price.
- An empty lane counts as within its limits, so no suggestion or plan starts it with flour that's off
  spec. Either may empty a grade that has no order, or take flour from one that's already off spec.
- By hand, the miller may spoil a grade or leave it short. The preview and the sheet say so.
- A figure that misses its limit or its order is rounded away from it, so it never looks like a
  pass. Money is rounded to the cent, so the lanes can add up to a few cents off the day's value.
- The tonnes unfilled are rounded up, to as many decimals as the finest order has, and at least one.

**Suggestions, plans and locks**
- Of suggestions that gain the same, moves come before swaps.
- `b` while a plan is shown starts again with no limit.
- A plan that finds nothing better only says "already the best" if it's best possible, and that's
  within its limit and the locks.
- `x` and `g` work only while no stream is held and no suggestion or plan is shown.
- Choosing a stream to swap with passes over the locked ones, and names them.
- A refused `u` undoes nothing, even of a plan whose other spouts are free, and stays next to undo.

**Saving, printing and leaving**
- Saving and printing are refused if either table can't be read, or if its figures, names, lanes or
  order of rows have changed since they were read or saved. Saving is also refused if another program
  is known to have streams.csv open for writing.
- `q` asks first if changes aren't saved, or if the last try at saving or printing failed, since it
  may have changed its file anyway. After a refused print, it asks about any sheet until a reload or
  a print. With no spouts.txt, it asks if the settings differ from the last ones printed, or else
  those at the start.
- Ctrl-C or a signal leaves without saving.

**Reloading**
- A reload makes each unsaved move again on its own. A swap counts as two moves, and a plan or a `g`
  as one for each turn, so some may be kept without the others. If the grade that a move came from is
  renamed, that's a newer lane in the table.
- It names the locked streams that are gone, and the moves that it can't keep, in the order that the
  table had before.
- A stream that one reload removes and a later one brings back is new, so the reload says nothing of
  it, whatever its lane, and even if it's locked again. It keeps its earlier settings, and gains one.

**The sheet, and going back to it**
- The sheet has the local time.
- spouts.txt is read at the start, at a reload and at each `p`, even one that's refused or fails.
  `g` reads no file, and doesn't use an older sheet if the last reading found no whole one.
- Other line endings don't make a sheet out of date, but other `--hours` do. A file that can't be
  read as a whole sheet is out of date, and gives no earlier settings.
- A sheet from another copy of the program gives earlier settings if it's in spouts.txt at a reload
  or a print. So does a failed print that left its sheet, or left a file that can't be read back.
- If a grade with no flour is named exactly like another grade with a mark, such as
  `White   <- TURN from Feed`, an old sheet can mean either. It's read as the mark.
- `g` names the streams that it couldn't put back in the table's order.
- `g` refuses two sheets, or two rows for a spout, even if they agree. A second title or time counts
  as a second sheet. A line anywhere counts as a row if it's laid out like one, if it's just a spout
  and a lane, or if it begins with a spout, a figure and a lane. Any other line is a note. For marks,
  such a file gives the settings of its first sheet, if that can be read whole, and of two rows in
  its table the later counts.
