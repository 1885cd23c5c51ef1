# Notes

## Open questions
- Should a reload speak of a stream that comes back after an earlier reload removed it? It's taken to
  be new, so nothing is said, even if it's locked again and the table now has it in another lane.

## Rules that must always hold
1. Every kilogram goes to exactly one product or to animal feed.
2. No stream is ever sent where its spout can't reach.
3. A blend is weighted by flow, and is judged exactly, before any rounding for display.
4. A suggestion never puts a passing grade outside its limits or below its ordered quantity.
5. A suggestion raises the day's value by just what it says, and no safe move or swap of unlocked
   spouts that pays is missed.
6. The printed settings are the arrangement that I accepted, with each spout on them once.
7. Saving never damages my figures, or overwrites ones that changed while I was working.
   Two gaps are accepted. Another program's write can be lost if it opens streams.csv during a save.
   And a save only knows that the file was already open on Linux, for my own file on a local disk.
8. No sheet is printed from figures that the tables had already replaced.
9. `q` never leaves an out-of-date sheet behind without asking, going by the sheet and the tables as
   they were last read or written.
10. A spout whose setting differs from the last sheet that I printed is always marked.
11. A plan harms no protected grade, and never ranks below the arrangement that I have. Accepting it
    gives exactly the figures shown.
12. No plan, suggestion, move, swap, `g` or undo turns a locked spout.
13. A plan that's called best possible is the best.
14. `g` changes no figure, and one `u` gives back exactly the arrangement that it changed.
15. The screen never says that I'm back at the sheet's settings unless every stream is.
16. A reload never turns a spout, overrides a newer lane or removes a locked stream without saying so.
17. `g` never chooses between two settings for one spout.
18. Raising or lifting the limit on turns never gives a plan that ranks lower.

## Other rules
- A grade that's within its limits but short of its order is protected. A suggestion or a plan keeps
  it within its limits, and never makes it shorter. A plan is judged only as it's finished.
- Flour outside its limits earns the price of feed, and fills no order. So a suggestion or a plan
  may take flour from a grade that's already outside its limits.
- Flour beyond an order earns the full price.
- A spout reaches feed only if its reach says so.
- A renamed stream or grade counts as a new one.
- A figure that's exactly on a limit or an order passes.
- An empty lane counts as within its limits, so no suggestion or plan starts it with flour that's off
  spec. Either may empty a grade that has no order.
- By hand, the miller may spoil a grade or leave it short. The preview and the sheet say so.
- A figure that misses its limit or its order is rounded away from it, so it never looks like a
  pass. Money is rounded to the cent, so the lanes can add up to a few cents off the day's value.
- The tonnes unfilled are rounded up, to as many decimals as the finest order has, and at least one.
- Of suggestions that gain the same, moves come before swaps.
- `b` while a plan is shown starts again with no limit.
- A plan that finds nothing better only says "already the best" if it's best possible, and that's
  within its limit and the locks.
- `x` and `g` work only while no stream is held and no suggestion or plan is shown.
- `g` leaves a stream where it is if it's locked, or its spout no longer reaches its lane on the
  sheet. The others still move. Each stream that then isn't as the sheet has it counts as one that
  couldn't be put back, and they're named in the table's order.
- `g` reads no file. spouts.txt is read at the start, at a reload and at each `p`, even one that's
  refused or fails. If it was then missing or not a whole sheet, `g` doesn't use an older one.
- Choosing a stream to swap with passes over the locked ones, and names them.
- A refused `u` undoes nothing, even of a plan whose other spouts are free, and stays next to undo.
- A reload may set a locked spout to another lane, if the table does. It keeps the lock by name, in
  any case. A locked stream that comes back is locked again with no notice, and isn't counted as
  turned, whatever its lane.
- A reload names the locked streams that are gone, and the moves that it can't keep, in the order
  that the table had before.
- Figures are read exactly or refused: flows and orders have up to 3 decimals and go to a million,
  percentages up to 4 decimals, and prices up to 2 and go to a billion. None is negative.
- Names must differ by more than case. A grade's can't have a `|`. Feed is always the last lane.
- Saving and printing are refused if either table can't be read, or if its figures, names, lanes or
  order of rows have changed since they were read or saved. Saving is also refused if another program
  is known to have streams.csv open for writing.
- Reloading makes the unsaved moves again by name, in any case, lists any that it can't, and forgets
  the rest of the undo history. An unsaved move wins over a newer lane in the table. A swap counts as
  two moves, and a plan or a `g` as one for each turn, so some may be kept without the others.
- If the grade that an unsaved move came from is renamed, that's a newer lane in the table.
- If a reload's names don't all fit, its lists share the room evenly. A list that's cut short still
  says how many it has, and how many of the turned spouts are locked.
- A table may be a symbolic link only to a file in the mill's folder, and nothing is saved or printed
  through a link.
- The sheet has the local time.
- A sheet from another copy of the program gives earlier settings if it's in spouts.txt at a reload
  or a print. So does a failed print that left its sheet, or left a file that can't be read back.
- A spout that one reload removes and another adds again keeps its earlier settings, and gains one.
- If a grade with no flour is named exactly like another grade with a mark, such as
  `White   <- TURN from Feed`, an old sheet can mean either. It's read as the mark.
- `g` refuses two sheets, or two rows for a spout, even if they agree. A second title or time counts
  as a second sheet. A line anywhere counts as a row if it's laid out like one, if it's just a spout
  and a lane, or if it begins with a spout, a figure and a lane. Any other line is a note.
- For marks, such a file gives the settings of its first sheet, if that can be read whole. Of two
  rows in its table, the later counts.
- spouts.txt is out of date when it differs, apart from its time, its marks and its line endings,
  from what `p` would print now, so one for other `--hours` is too. So is one that can't be read as a
  whole sheet, and that gives no earlier settings.
- `q` asks first if changes aren't saved, if the sheet is out of date, or if the last try at writing
  either failed, since it may have changed its file anyway. After a refused print, it asks about any
  sheet until a reload or a print. With no spouts.txt, it asks if the settings differ from the last
  ones printed, or else those at the start.
- Ctrl-C or a signal leaves without saving.
