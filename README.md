# Antenna Pass Countdown

This is a ground station board for the terminal. It counts down to satellite passes, and works out how the dish must turn to get the most contact without running out of cable. It can also hand that plan to the dish's controller.

NOTES.md has the finer rules, and AGENTS.md has a map of the code.

## Try it

    stet build
    tmp/main examples/passes.csv --rehearse

That plays six made-up passes on a pretend clock. On an 80×24 terminal, the top of the screen starts like this:

```
 Expected contact 1:09:47              REHEARSAL at 1×  2027-01-07 20:59:25 UTC
      ⢀⡠⠔⠒⠋⠉N⠉⠙⠒⠢⢄⡀
    ⣠⠖⠁           ⠈⠲⣄     ┓    ╺━┓┏━┓   ISS
   ⡔⣀⡤⠴⠒⠚⠉⠉⠉⠉⠓⠒⠲⢤⣀  ⠈⢢    ┃  :  ━┫┃ ┃   contact begins at
  ^⠋⠁            ⠈⠙⠲⣄ ⢣   ┻    ╺━┛┗━┛   21:00:55
 ⢰⠃                 ⠈⠳⣄⡆
 W          +         ⠈E Plan   Unwind to -66.9°, 0.0° up, 1:23 to go
 ⠸⡄                   ⢠⠇ Dish   180.0°, 0.0° up, if it follows the plan
  ⢣                   ⡜  Cable  -90.0° ├───────────────●───────────────┤ 450.0°
```

| Key | What it does |
|-|-|
| Up, Down | Selects a pass |
| `s` | Skips it, or brings it back |
| `+`, `-` | Raises or lowers its priority: normal, high or urgent |
| `r` | Reads the predictions again |
| `w` | With `--bearings`, tries the next winding of the cables |
| `c` | With `--bearings`, confirms the winding. Without, clears the warning that reports jump at north |
| `x`, `g` | With `--pointing`, stops the dish, and lets it go again |
| `f` | In a rehearsal, runs at 1×, 10× or 60× |
| `q` | Quits |

On the sky plot, `●` is the dish's reported direction, `○` is where the plan has it, `*` is a satellite, `^` is where the selected pass rises, and `!` is where it's too fast to follow. The strip at the bottom shows where each of the selected pass's seconds goes. In the list, **Start** is the rotation at which a pass's next contact begins, and these are its notes:

| Note | What it means |
|-|-|
| `too fast` | Some of the pass outruns the dish. |
| `unwind` | The dish has to unwind for it. |
| `clash` | The dish is elsewhere for some of it, and skipping every other pass would have given it more. |
| `cable` | The rest of it, as one continuous turn, fits the rotation limits on no winding. |
| `limit` | Some of it is out of reach. |

## Drive a dish

The board reads predictions and the dish's reports, and keeps a table of directions for the controller to follow. This example needs GNU `date`, but no dish:

```sh
at() { date -u -d "+$1 seconds" +%FT%TZ; }
cat > tmp/sky.csv <<END
satellite,time,azimuth,elevation
NOAA 19,$(at 90),350,10
NOAA 19,$(at 150),10,20
NOAA 19,$(at 210),30,10
END
echo "$(at 0) 180 0" > tmp/dish.log
tmp/main tmp/sky.csv --reports tmp/dish.log --pointing tmp/dish.csv
```

The board shows two minutes of expected contact, and tmp/dish.csv turns the dish from 180° to 350°. Nothing reports again, so the board soon warns you, and stops the dish after 30 seconds.

Angles are in degrees. A *rotation* counts whole turns clockwise from north, so 10° and 370° face the same way with the cables wound differently. By default the dish turns from -90° to 450° and tilts from 0° to 90°, each at 3° a second. `--help` lists the options that change those.

**Predictions** are one or more CSV files like the one above. Rows may be in any order. Within a pass they can be up to 10 minutes apart, though every 30 seconds or less is more exact.

**Reports** come from a file that the controller appends to or replaces, about once a second. Its last whole line has the time, the rotation and the elevation. The board warns you if reports stop, can't be read, are mistimed or are past the limits. If the dish is over 1° from the plan, the board says "Off plan" and plans again from there. The exception is a dish that *trails*, by being up to two seconds behind its table. In all of these cases, the countdown says "unconfirmed until" in place of "in contact until".

**The table** has 601 rows, a second apart, from the second in which it's written:

    time,rotation,elevation,action,satellite
    2027-01-15T08:00:00Z,350.000,10.000,track,NOAA 19

A row is where the dish should be at its time, so the controller does best to head for the next row. It has to stand still when there's no row for the time. The action is for the second that follows, and is `track`, `turn`, `unwind`, `catch up` or `wait`. The table is replaced whole whenever the plan changes, and every 5 seconds, so the controller has to open it afresh, and its folder has to be writable.

**To stop the dish,** the board writes the header alone, and then says "Stopped". It does that:
- from `x` until `g`;
- until the first trusted report, and whenever the last was made over 30 seconds ago;
- while the last report that it could read is past the limits;
- while the winding is a guess, or it warns that reports jump at north;
- on `q`, Ctrl-C, SIGTERM, SIGINT, SIGHUP or SIGQUIT.

**If the controller gives only compass bearings,** its reports seem to jump at north. Add `--bearings`, and the board counts the turns and writes bearings in the table. It starts from the winding that's nearest `--start-rotation`, and warns you whenever the winding is a guess. Check the cables, press `w` until the Dish line is right, and then press `c`. Both keys need a readable report within 5 seconds of the clock.

**If the controller takes fewer than three decimals,** add `--decimals` with 0, 1 or 2. The plan's speeds are then rounded down, which can cost contact.

**The program writes only the table and its lock file,** which is the empty dish.csv.lock beside it. That lock gets a second board refused. The limits in package.stet say `may edit anything`, because they have no way to name a file beside an argument. In place of that, they let only src/table_file.stet write files.

## Limits

### The dish can be left moving
- If a write fails, the board warns "Can't write the table" and tries again each second. **Until one works, the dish follows the old table, even after `x`.**
- **`x` is no emergency stop.** Every stop waits while the bottom line says "Planning…", which can take many seconds. `x` can also wait for keys that were typed after it.
- A board that's killed, or suspended by Ctrl-Z, leaves up to ten minutes of rows.
- Tables aren't synced to the disk, so a power cut can leave an older one, or part of one.
- Only the last 4 KB of the reports are read. A report that arrives with more error text than that after it is missed, even if it's past the limits, and the dish is then only stopped by 30 seconds of silence.
- One stray report is planned from, and reaches the table, until the next comes.
- Another board isn't noticed if, since it started, the lock file or its folder has been removed or replaced, or a link on its path has been pointed elsewhere. Nor is it on a disk that has no locks, or from another machine if the disk doesn't share them. Two hard links count as two tables.
- With `--bearings`, a row that rounds to 360 is written as 0, which a controller may take for the other end of its cable.

### Reports and clocks
- With `--bearings`, counting turns goes by the reports' own times. If the clock is set back during a silence, the count can be out with no warning. Two stray reports that agree can also put it out.
- The controller's clock has to be right. If it's a few seconds slow, each new table begins in its future, and the dish is mostly off plan.
- A report that reaches the file only after the clock was set back is dated by the clock as it is then.
- Reports have to come from a file. Naming a pipe gets a warning, and can kill a controller that's waiting to write to it.

### Following the table
- A dish that's parked over 1° outside its limits stays stopped, even after `g`.
- A dish that's more than two seconds behind is planned for again, and may crawl or stall.
- A dish that trails can be called off plan just after a stray report or a very short stop. So can one that's partway through a second's move when a new table takes over.
- Rounding uses up some of the 1° that a report may be off. Whole degrees take up to half of it, or nearly all of it beside a limit that isn't a whole degree.

### Contact
- The board knows nothing of beam width, tipping over or acceleration. A near miss isn't contact, elevation ends at 90°, and each axis has one top speed.
- Trailing can overstate contact, since the figures are for a dish that's on time.
- A plan starts when its report was made, so a late report can overstate contact by up to 5 seconds.
- Rounding the speed down can cost a whole pass, with only `too fast` to show for it.

### Predictions
- Predictions can't be piped to standard input. Another pipe, such as `<(command)`, can be read at the start, but not by `r`.
- A file that's cut short within its last number loads with no warning, so 12.5° can be read as 1°.
- Reloading a file that's half written loses the skips and priorities of the passes that it lacks.
- Two editions of one pass, with rows at different times, are woven together with no warning.
- One grazing pass with a single row above the horizon gets the whole file refused. So can rows a second apart across a leap second, since 23:59:60 is the same second as the next.

### The screen
- The board needs a terminal of 60×14. At that size, a warning that names a path of several hundred characters can push the list off the screen.
- Figures and notes can be cut short, such as "Expected contact" in a rehearsal at 60 columns, or the contact time of a two-week pass at any width.
- The board only knows that the terminal has stalled once its buffers are full. Until then, as on any slow link, its selection can be ahead of the one that you see.

### Time and memory
- A week of 50 low satellites (2,100 passes) takes about a second to load, and as long after a key that changes the plan. It uses 250 MB, and up to 700 MB while it reloads, or 950 MB if the terminal is stalled. A stopped dish takes up to 100 MB more.
- High satellites or wide limits take far more. Such a week with limits of ±3600° takes 20 seconds and 2.4 GB.

## What's proved
`stet prove` checks these for every input, whatever the planner proposes. The proofs begin once a pass or a report has been read, or a key has been matched with its action, and end with the numbers that are handed to the screen or the table. They're about the plan, and not what a real dish does. They don't rule out a panic, or say how soon a key or a stop takes effect.

- **Limits and speed.** A plan and its rounded rows stay within the dish's limits, and neither axis moves faster than its speed.
- **No jumps.** Each plan starts where the last had the dish, unless a report or `w` says otherwise. Before rounding, each table starts where the last one written has the dish, except after a report, `w` or a clock that's set back.
- **Contact.** A second is contact only if the plan has the dish on the satellite at both of its ends, having taken the short way between them, across north too. Unwinding and catching up add no contact, and no second goes to two passes.
- **The figures.** The contact times, "Expected contact", the large countdown, the strip's marks of contact and the `track` rows all go by those seconds. A second is found to be too fast just if a satellite within reach outruns the plan's speeds.
- **Skips and priorities.** The plan doesn't follow a skipped pass, or move for it. A key changes only the pass that it was matched with, or newer predictions of it, and never one that has set. After a reload, a pass is skipped just if it's matched with one that was.
- **Rows.** They're the plan's next 601 seconds, each rounded to the nearest angle within the limits. After a write that worked, the next is due once the dish should stop or go, or the rows are from an older plan, and before they're 10 seconds old.
- **Stops.** While the board runs, the table has no rows in the first four cases under "To stop the dish", and in no others. No change of the clock starts a stopped dish.
- **Silence.** Only a trusted report ends a silence. It's counted from no later than that report's time, never shrinks, and keeps up with a timer that can't be set.
- **No early stop.** If the clock keeps step with that timer, silence doesn't stop the dish within 30 seconds of a trusted report's time, or of its reading if that's earlier. Otherwise the stop is early by at most the time that the clock has lost, since the board last found the file without that report.
- **Trust.** A report is trusted only if it's within 5 seconds of the clock, it's at most 1° past a limit, and "Bad report" doesn't stand. Once it's mistimed, neither the clock nor reading it again gets it trusted. After the first, a report that isn't trusted never changes the plan.
- **Off plan.** If a new trusted report is on neither the plan nor the last table, and doesn't trail, it sets the warning and the plan starts from it. The first report sets no warning, and nor does one from a stopped dish. That plan gives the dish no more time to move than has passed since the report.
- **Trailing.** A report of a row that the board remembers, up to two seconds late, never sets the warning. It leaves the plan alone too, unless a stray report, `w` or a clock that was set back has come since the last write. The board remembers seven seconds of its tables, and forgets them at a stop, an off-plan report or `w`.
- **Counting turns.** Without `--bearings`, a report is kept just as it was read. With it, counting only adds whole turns, and a number outside 0° to 360° leaves the count alone. The first bearing takes the nearest winding, as a guess if another is within the limits. One later step is right if it's called certain, given that the bearing is true, the dish kept to its limits and speed, and the count two bearings ago was right or a guess.
- **`w` and `c`.** `w` passes over no winding within the limits, and makes the count a guess. `c` ends the guess and leaves the count as it is. Without a fresh report, neither changes the count or the plan.

## What's only tested
`stet test --scripts` checks the rest, by examples, by generated runs and on a real pseudo-terminal.

- **The best plan.** That the plan gets the most contact, by priority, and then turns least is compared with a search of every movement in small skies. So is `clash`, and `cable` is compared with a try of every winding.
- **Whole runs of bearings.** The count is compared with a generated dish's, through silences, strays, error codes, `w` and `c`. That covers spotting a stray or a jump at north.
- **Whole runs of tables.** A generated dish obeys each table's text, on time or behind and with any decimals, through slow planning, failed writes and bad reports. It has to keep to its limits and speed, and mustn't be held back, or called off plan unless its winding was guessed.
- **The table's file.** Tests check its text, that it's written when it's due, that a bad path or a second board is refused, and that the dish is stopped on the way out and while the terminal is stalled.
- **Keys and reloads.** Tests check that each key does its own action, so that only `g` ends `x`, and that keys typed ahead go to the right pass. They also check which passes a reload matches up, and that it keeps priorities and warnings.
- **Inputs.** Tests cover reading the options, the predictions, the clock and the timer, and filling in a path between its rows. They also cover reading reports, finding one behind bad lines, raising and clearing "Bad report", what counts as fresh, and what's remembered of the tables after the clock is set back or a report is on plan.
- **The screen.** The figures, the marks other than contact, the warnings and the layout are read back from it.

Indexes, overflow and the ranges of angles are checked as the program runs, where the compiler hasn't proved them. So is the rule that the planner proposes its moves in order of time.
