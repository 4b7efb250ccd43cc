# Reviews

## 2027-01-08, at 05468c8

### Bugs
Both begin the same way. Run `tmp/main p.csv --reports d.log --pointing t.csv` on a 120×30 pseudo-terminal, during a pass that turns at 0.2° a second, with a dish that reports each row in its second. Then stop reading the terminal's output for 70 seconds, as a hung SSH link or a frozen terminal would. Holding its output for 20 seconds by `tcflow(TCOOFF)` does the same.

**1. SIGTERM doesn't stop the dish while the terminal's output is stalled, and the board then stops watching it.**
- Input: send SIGTERM, as an operator would from a second login. A minute later, report 460°, which is 10° past the limit.
- Right answer: t.csv becomes the header alone. README.md says so both for SIGTERM and for a report that's past the limits. The board wasn't planning, and the file could be written.
- What it did: t.csv kept its 601 rows, and the dish went on from 113.8° to 125.8° in that minute. The program neither exited nor wrote again. The report of 460° left the rows in place, though without the signal it stops the dish within a second. A second SIGTERM changed nothing. The header was written only once the terminal was read again.

**2. `x`, `q` and Ctrl-C don't stop the dish during such a stall, though the board goes on driving it.**
- Input: type `x`. The terminal's input is still open. `q` and Ctrl-C, tried with `tcflow`, do the same.
- Right answer: the header alone, and no more rows (rule 12). README.md has a stop wait only for "Planning…" or a write that works.
- What it did: it kept writing new tables of 601 rows for the whole minute that I watched, and the dish turned another 12°. The key took effect only once the terminal was read again.

### For the owner to decide
Each of these was seen, and could hurt a user. The first three aren't in README.md's limits.
- **Two boards can share a table.** The second starts without a word. After `x` it says "Stopped", while the first keeps putting rows back. Should it be refused?
- **The controller's clock has to be right.** With one that's 3 seconds slow, reports are trusted, but each new table begins in its future, so it has no row. The board said "Off plan" for 102 of 110 seconds, and never "in contact". At 1 second slow, it warned once. Should a table begin a few seconds early?
- **A rounded bearing can name the other end of the cable.** With `--bearings --decimals 0` and limits of 0° to 360°, a dish that waits at 359.7° gets `357`, `0`, `0`, …, `359`, as the ticket asks. A controller that takes 0 as its lower stop would swing round.
- **Whole degrees can cost a whole pass.** With `--turn-speed 1.9`, a pass at 1.5° a second has 1:00 of contact, and 0:00 with `--decimals 0`. The screen says only `too fast`. This is the second open question in NOTES.md.
- **Whole degrees leave little room for noise.** With the plan at 180.5° and the row at `181`, a report of 181.6° is off plan.
- **One stray report moves the dish.** It waits at 350°, the controller reports `0 0` once, and the table at once begins at 0°.
- **A dish that's on time can be called off plan** if it moves smoothly and reports five times a second while keys change the plan. That happened twice in 110 seconds. README.md gives the limit, but rule 14 doesn't.
- **A dish that's 3 seconds behind** was "Off plan" for 107 of 110 seconds, and never "in contact".
- **A board that's killed** leaves all 601 rows.
- **Predictions that are cut short within their last number load without a warning,** so 12.5° is read as 1°.

### What else was tried
All of it was on the built program, and showed no bug. The clock wasn't set back.
- `--decimals`: bad values, ties below zero, and smoothly moving dishes with odd limits and speeds, bearings, lag, late reports and keys.
- Links pointed elsewhere and folders replaced or removed while in use, for predictions, reports and the table.
- Predictions that were empty, repeated, ragged or in the years 0 and 9999. Names with quotes, line breaks and control characters, and a restart on each one's table.
- SIGHUP, SIGINT, SIGQUIT and SIGTERM on a working terminal, and closing the terminal, stalled or not. Each stopped the dish.
- 3,000 random keys, each with a new terminal size, down to 0×0.
- Computed orbits. A week of 50 low satellites loads in under a second. A week of 31 at GPS height takes 5 seconds and 2.5 GB, and a day of 1,000 low ones 14 seconds and 1.9 GB. `x` waits about as long behind a key that plans again.
