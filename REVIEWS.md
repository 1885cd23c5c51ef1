# Reviews

## 2027-01-08, at 2b0ca5d
**No bug found.** Some cases could hurt a user, and are listed for the owner to decide.

### What I tried
All of it was on the built program, in a terminal or with `--print`.
- 120 random sessions of 30 actions, on small mills full of ties, exact limits, zero flows and grades
  cheaper than feed. Plans, the count of suggestions, moves, locks, `g`, undo, marks, saves, reloads
  and restarts all agreed with a separate model that tries every arrangement.
- About 6,000 mills with awkward names, such as other scripts, emoji, invisible characters and the
  sheet's own words. Each sheet was read back, and gave the next one its marks.
- Sheets and tables that were cut short, doubled, edited, linked or replaced during a run, other
  layouts of the CSV, and two copies of the program at once.
- Terminals from 1 by 1 to 200 by 50, long names, and keys in the wrong mode.
- Plans for mills of up to 1,000 streams and 50 grades. The slowest that I timed took 1.4 seconds.

### For the owner to decide
Each starts from a fresh copy of the sample, unless it says otherwise.
1. **Should a reload say when it drops a lock, or turns a locked spout?** Lock Sizing 2, rename it
   Sizing 2a, and press `r`. The screen says only "Reloaded the tables.", and `b` then turns that
   spout. The lock is also lost if one reload finds the table cut short, and the next finds it whole.
   Nothing is said either if the table gives a locked spout another lane.
2. **Should a spouts.txt with two settings for a spout count as a whole sheet?** Press
   `p Esc b 2 Enter w q y`, and add `--print`'s output to spouts.txt with `>>`. The next run says that
   the sheet is out of date. But `g` follows the *older* sheet, from 121,032.00 to 119,894.40, and says
   "Every stream is now as on the sheet." Once that's saved, the next sheet marks neither spout. If
   one sheet lists a spout twice, `g` follows the *later* row, with the same words.
3. **Should a reload say when an unsaved move overrides a newer lane?** One miller moves Sizing 2 to
   Bakers, while another moves it to Biscuit and saves. The first one's `w` is refused, and `r w` then
   replaces Biscuit with Bakers, without ever showing Biscuit.
4. **Should README.md warn against giving the crew `--print`'s sheet?** It isn't remembered. After
   `--print`, and then `s Enter w q y`, a second `--print` moves Grader 1 with no mark. And
   `--print > spouts.txt` never has marks, since the shell empties the last sheet first.
5. **Should a sheet that's been lightly edited still be read?** With a note above its title, or spaces
   after its lines, it's called out of date, `g` refuses it, and the next sheet loses its marks.
6. **Should "in any case" cover the Turkish ı?** Name Grader 1 `Kırma 1`, press `s Enter p Esc q y`,
   and rename it `KIRMA 1`. It counts as a new stream: it loses its mark, and `g` can't put it back.
7. **Should a grade named like a mark be refused?** Take grades `White` and
   `White   <- TURN from Feed`, and a stream with no flow in the second that reaches both.
   `p Esc r g` turns it to White, and says that it's as on the sheet. Such a name is unlikely.

The owner has already accepted these gaps, and each is as it's described:
- A row is lost if another program opens streams.csv during a save, and writes it afterwards. The
  screen says "Saved".
- A restart forgets all but the last sheet, so printing a saved arrangement again then drops its
  marks. A renamed stream loses its mark.
- A "best found" plan may not be the best. On 15 of 49 mills with 48 or 60 streams, accepting it and
  pressing `b` again found a better one, by at most 0.2% of the day's value.
