# Reviews
The owner has since settled all twelve questions below. README.md and NOTES.md say what holds today.

## 2027-01-08, at 2b0ca5d
**No bug found.** Some cases could hurt a user, and are listed for the owner to decide.

### What I tried
All of it was on the built program, in a terminal or with `--print`.
- 120 random sessions of 30 actions, on small mills full of ties, exact limits, zero flows and grades
  cheaper than feed. Plans, the count of suggestions, moves, locks, `g`, undo, marks, saves, reloads
  and restarts all agreed with a separate model that tries every arrangement.
- About 6,000 mills with awkward names, such as other scripts, emoji, invisible characters and the
  sheet's own words. Each sheet was read back, and gave the next one its marks.
- Sheets and tables that were cut short, doubled, edited, linked or replaced during a run, other
  layouts of the CSV, and two copies of the program at once.
- Terminals from 1 by 1 to 200 by 50, long names, and keys in the wrong mode.
- Plans for mills of up to 1,000 streams and 50 grades. The slowest that I timed took 1.4 seconds.

### For the owner to decide
Each starts from a fresh copy of the sample, unless it says otherwise.
1. **Should a reload say when it drops a lock, or turns a locked spout?** Lock Sizing 2, rename it
   Sizing 2a, and press `r`. The screen says only "Reloaded the tables.", and `b` then turns that
   spout. The lock is also lost if one reload finds the table cut short, and the next finds it whole.
   Nothing is said either if the table gives a locked spout another lane.
2. **Should a spouts.txt with two settings for a spout count as a whole sheet?** Press
   `p Esc b 2 Enter w q y`, and add `--print`'s output to spouts.txt with `>>`. The next run says that
   the sheet is out of date. But `g` follows the *older* sheet, from 121,032.00 to 119,894.40, and says
   "Every stream is now as on the sheet." Once that's saved, the next sheet marks neither spout. If
   one sheet lists a spout twice, `g` follows the *later* row, with the same words.
3. **Should a reload say when an unsaved move overrides a newer lane?** One miller moves Sizing 2 to
   Bakers, while another moves it to Biscuit and saves. The first one's `w` is refused, and `r w` then
   replaces Biscuit with Bakers, without ever showing Biscuit.
4. **Should README.md warn against giving the crew `--print`'s sheet?** It isn't remembered. After
   `--print`, and then `s Enter w q y`, a second `--print` moves Grader 1 with no mark. And
   `--print > spouts.txt` never has marks, since the shell empties the last sheet first.
5. **Should a sheet that's been lightly edited still be read?** With a note above its title, or spaces
   after its lines, it's called out of date, `g` refuses it, and the next sheet loses its marks.
6. **Should "in any case" cover the Turkish ı?** Name Grader 1 `Kırma 1`, press `s Enter p Esc q y`,
   and rename it `KIRMA 1`. It counts as a new stream: it loses its mark, and `g` can't put it back.
7. **Should a grade named like a mark be refused?** Take grades `White` and
   `White   <- TURN from Feed`, and a stream with no flow in the second that reaches both.
   `p Esc r g` turns it to White, and says that it's as on the sheet. Such a name is unlikely.

The owner has already accepted these gaps, and each is as it's described:
- A row is lost if another program opens streams.csv during a save, and writes it afterwards. The
  screen says "Saved".
- A restart forgets all but the last sheet, so printing a saved arrangement again then drops its
  marks. A renamed stream loses its mark.
- A "best found" plan may not be the best. On 15 of 49 mills with 48 or 60 streams, accepting it and
  pressing `b` again found a better one, by at most 0.2% of the day's value.

## 2027-01-08, at 5ba9999
**No bug found** in a second review, which looked where the first didn't. The questions above are
still open, and there are five more below.

### What I tried
All of it was on the built program.
- 400 plans for 100 variants of the sample, at its full size of over 300 million arrangements, with
  no limit and limits of 3, 5 and 9. Each matched a separate exhaustive search, lane for lane.
- 100 mills of 24 to 1,000 streams, each scrambled from an arrangement known to fill every order, and
  360 made of several copies of the sample. I compared their plans under different limits.
- 3,000 sheets with figures at the edges of their limits and orders, against exact fractions.
- 200 runs killed while saving and printing. The files were always whole, and the next run could
  save and print, which removed any temporary file.
- 40 sessions typed in one burst, and again slowly while resizing the terminal. The screens and the
  files ended the same. Also pastes, function keys, signals, and terminals up to 1,000 by 300.
- Odd spellings of numbers, `--hours`, time zones, encodings, folder names, a folder that's moved or
  replaced during a run, and a mill with no streams.
- A list of 264,130 suggestions, and reloading and printing an unsaved plan for 1,000 streams. Each
  took under a second.

### For the owner to decide
Each starts from a fresh copy of the sample, unless it says otherwise.

8. **Should a reload say when it drops lanes that I've saved?** Open streams.csv in an editor, and
   press `b Enter w` in the program. Change Bran's flow to 2060 in the editor's older copy, save
   that, and press `r`. All eight turns are gone, and 122,640.00 becomes 119,940.00. The screen says
   only "Reloaded the tables.", `u` has nothing to undo, and `q` leaves at once. If the plan had been
   printed, the sheet is called out of date, and `g` brings it back.
9. **Should a plan with no limit be at least as good as one with a limit?** README.md allows it to be
   worse, and that can cost orders as well as value. List the sample's streams twice, under different
   names, with orders of 180, 165, 50 and 45. `b` takes 25 turns and leaves 1.5 t unfilled, while `9`
   leaves 0.5 t. On one scrambled mill of 120 streams, `b` took 36 turns and left 4.7 t, while `1`
   filled every order. `b` left some order short on 3 of the 60 scrambled mills with up to 60 streams,
   and on 27 of the 40 larger ones. Each of those plans was called "best found".
10. **Should a run that starts with no sheet ask for one?** Press `b Enter w q y` on a mill that has
    never been printed, and start again. Nothing says that the plan wasn't printed, and `p` marks
    none of its eight turns. A stream that's added after a sheet was printed has no mark on the next
    one either, though no sheet has given its setting before. Both follow README.md's rule.
11. **Should a plan say that it empties a grade that's off spec?** Set Patent's `ash_max` to 0.35, and
    press `b`. The plan takes all of Patent's 82.3 t, as NOTES.md allows. But it says "Patent is still
    short, with 0.0 t of 70.0.", though Patent was off spec, and had more than its order.
12. **Should `p` warn before it replaces text that it didn't write?** Print, quit, and add a note for
    the crew at the foot of spouts.txt. The next run says only that the sheet is out of date, and the
    `p` that `q` then offers erases the note. It also replaces a spouts.txt that isn't a sheet at all.
