# Reviews

## 2027-01-08, at 05468c8

### Bugs
Both begin the same way. Run `tmp/main p.csv --reports d.log --pointing t.csv` on a 120×30 pseudo-terminal, during a pass that turns at 0.2° a second, with a dish that reports each row in its second. Then stop reading the terminal's output for 70 seconds, as a hung SSH link or a frozen terminal would. Holding its output for 20 seconds by `tcflow(TCOOFF)` does the same.

**1. SIGTERM doesn't stop the dish while the terminal's output is stalled, and the board then stops watching it.**
- Input: send SIGTERM, as an operator would from a second login. A minute later, report 460°, which is 10° past the limit.
- Right answer: t.csv becomes the header alone. README.md says so both for SIGTERM and for a report that's past the limits. The board wasn't planning, and the file could be written.
- What it did: t.csv kept its 601 rows, and the dish went on from 113.8° to 125.8° in that minute. The program neither exited nor wrote again. The report of 460° left the rows in place, though without the signal it stops the dish within a second. A second SIGTERM changed nothing. The header was written only once the terminal was read again.

**2. `x`, `q` and Ctrl-C don't stop the dish during such a stall, though the board goes on driving it.**
- Input: type `x`. The terminal's input is still open. `q` and Ctrl-C, tried with `tcflow`, do the same.
- Right answer: the header alone, and no more rows (rule 12). README.md has a stop wait only for "Planning…" or a write that works.
- What it did: it kept writing new tables of 601 rows for the whole minute that I watched, and the dish turned another 12°. The key took effect only once the terminal was read again.

### For the owner to decide
Each of these was seen, and could hurt a user. The first three aren't in README.md's limits.
- **Two boards can share a table.** The second starts without a word. After `x` it says "Stopped", while the first keeps putting rows back. Should it be refused?
- **The controller's clock has to be right.** With one that's 3 seconds slow, reports are trusted, but each new table begins in its future, so it has no row. The board said "Off plan" for 102 of 110 seconds, and never "in contact". At 1 second slow, it warned once. Should a table begin a few seconds early?
- **A rounded bearing can name the other end of the cable.** With `--bearings --decimals 0` and limits of 0° to 360°, a dish that waits at 359.7° gets `357`, `0`, `0`, …, `359`, as the ticket asks. A controller that takes 0 as its lower stop would swing round.
- **Whole degrees can cost a whole pass.** With `--turn-speed 1.9`, a pass at 1.5° a second has 1:00 of contact, and 0:00 with `--decimals 0`. The screen says only `too fast`. This is the second open question in NOTES.md.
- **Whole degrees leave little room for noise.** With the plan at 180.5° and the row at `181`, a report of 181.6° is off plan.
- **One stray report moves the dish.** It waits at 350°, the controller reports `0 0` once, and the table at once begins at 0°.
- **A dish that's on time can be called off plan** if it moves smoothly and reports five times a second while keys change the plan. That happened twice in 110 seconds. README.md gives the limit, but rule 14 doesn't.
- **A dish that's 3 seconds behind** was "Off plan" for 107 of 110 seconds, and never "in contact".
- **A board that's killed** leaves all 601 rows.
- **Predictions that are cut short within their last number load without a warning,** so 12.5° is read as 1°.

### What else was tried
All of it was on the built program, and showed no bug. The clock wasn't set back.
- `--decimals`: bad values, ties below zero, and smoothly moving dishes with odd limits and speeds, bearings, lag, late reports and keys.
- Links pointed elsewhere and folders replaced or removed while in use, for predictions, reports and the table.
- Predictions that were empty, repeated, ragged or in the years 0 and 9999. Names with quotes, line breaks and control characters, and a restart on each one's table.
- SIGHUP, SIGINT, SIGQUIT and SIGTERM on a working terminal, and closing the terminal, stalled or not. Each stopped the dish.
- 3,000 random keys, each with a new terminal size, down to 0×0.
- Computed orbits. A week of 50 low satellites loads in under a second. A week of 31 at GPS height takes 5 seconds and 2.5 GB, and a day of 1,000 low ones 14 seconds and 1.9 GB. `x` waits about as long behind a key that plans again.

## 2027-01-08, second review, at a5544ef
The code hasn't changed since the first review, so its findings stand, and I didn't try them again.

### Bugs
Bugs 1 to 3 use `p.csv --reports d.log --pointing t.csv`.

**1. After the clock is set back, a silent dish is driven for too long, or is stopped and then started again with no new report.**
- Input: a dish follows its table and reports each second. Its last report is 195°, and that line stays in d.log. Two seconds later, set the clock back by 60 seconds. I ran the unchanged `main` in a scratch test, with `FakeClock.jump_after`.
- Right answer: the header alone from 30 seconds after that report, until another comes. README.md stops the dish whenever the last trusted report "was made over 30 seconds ago", and NOTES.md says that it "keeps its age" when the clock is set back. This breaks rule 12.
- What it did: it stopped the dish after 30 seconds of silence. At 54 seconds it wrote 601 rows again, from 282°, and showed no warning at all for 11 seconds. It stopped the dish again only at 90 seconds. Set back by 20 seconds, it first stopped the dish at 50 seconds, and set back by 3, at 33.

**2. A key that's typed during "Planning…" can skip the wrong pass, even the one in contact.**
- Input: pass A is in contact, B and C come later, and a week of 2,100 passes follows. Select B. Replace p.csv with one that lacks B, and press `r`. Press `s` while the screen says "Planning…", with B still selected.
- Right answer: nothing is skipped, since B has gone. NOTES.md says that each such key "acts on the pass that was selected when it was typed".
- What it did: it skipped A, and the table turned the dish away for C in the middle of A's contact.
- It happens without a reload or `--pointing` too. With A selected, press `+` 0.4 seconds before A sets, and `s` 0.1 seconds later, during "Planning…". The next pass, B, was skipped, in four tries out of four.

**3. A report past the limits doesn't stop the dish if 4 KB of error text comes with it.**
- Input: while the dish tracks at 160.6°, append a fresh report of `460 10` and then 512 lines of `error 7`, in one write. An 80-line fault dump does the same.
- Right answer: the header alone at once (rule 12). NOTES.md says that "the last readable report counts even if a bad line came before the board could read it". With 500 such lines, it does stop in 0.1 seconds.
- What it did: it said only "Bad report", kept 160.6° on the Dish line, and drove the dish for 30 more seconds. It never said that the dish was past its limits.

**4. Predictions can't be piped to standard input.**
- Input, on a terminal: `cat examples/passes.csv | tmp/main /dev/stdin --rehearse`.
- Right answer: the board. README.md says that "a pipe can be read at the start", and `tmp/main <(cat examples/passes.csv)` works.
- What it did: it exited with 1, saying "can't use the terminal: the path or the operation is invalid".

### For the owner to decide
Each of these was seen, and could hurt a user.
- **A mistimed report comes true later.** A controller's last line was stamped 60 seconds ahead, and then it went silent. The dish was stopped after 30 seconds. At about 55 it was started again for 35 seconds, at first with "in contact" and no warning.
- **Reloading a file that's half written loses skips and priorities.** `r` on a header alone said "Loaded 0 passes". After `r` on the whole file, an urgent pass was normal, and the dish set off for a pass that had been skipped.
- **`x` can wait for keys that were typed after it.** On a week of passes, `s`, `x` and then 42 skips in one burst stopped the dish after 15 seconds.
- **Two editions of one pass are woven together without a word.** Two files whose rows were 1 second and 4° apart each gave 10:00 alone. Together they gave 9:21, with 21 seconds that were `too fast`.
- **A dish that's parked outside its limits can't be brought in.** With `--min-elevation 5`, one that reports 0° up stays stopped, even after `g`.
- **Naming a pipe as `--reports` can kill the controller.** The board warned that it can't use a pipe, and the program that was waiting to write to it died of SIGPIPE.
- **One grazing pass with a single row above the horizon gets the whole file refused,** as NOTES.md says. So do rows a second apart across a leap second.
- **Figures can be cut short.** A rehearsal at 60 columns shows "Expected contact 1:0…", and the notes `too fast, c…`. A two-week pass shows `13d 23:…` under Contact even at 110 columns.

### What else was tried
None of this showed a bug. The clock was changed in that scratch test, and the rest was on the built program.
- Setting the clock back by 1 second, a minute and an hour, and forward by 20 seconds and an hour, with a dish that keeps reporting.
- `x`, `g`, skips, a reload and six seconds of failed writes in one run, with dishes up to 2 seconds behind and reports up to 4 seconds late.
- A log that's truncated, renamed or 5 GB long. A board that's suspended for 12 seconds, or killed and restarted while the dish turns.
- Columns that differ only by case, extra columns, stray quotes, a byte order mark, CR and CRLF, two files joined, one file given twice, time zones and fractions of a second.
- Paths that aren't UTF-8, `-` and /dev/null. `x` after Escape, Alt keys and control keys.
- A week of 2,100 passes loads in under a second with a slow dish, and in 4 seconds with ten geostationary satellites added. With limits of ±3600°, it takes 20 seconds and 2.4 GB. A month takes 3 seconds and 1 GB, which didn't grow during a minute's stop.
