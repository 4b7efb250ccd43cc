# Antenna Pass Countdown

A ground station board for the terminal. It counts down to satellite passes, and works out how the dish must turn to get the most contact without running out of cable. With `--pointing`, it hands that plan to the dish's controller.

    stet build
    tmp/main examples/passes.csv --rehearse

That plays six made-up passes on a pretend clock. Press `f` to speed it up.

```
 Expected contact 1:09:47              REHEARSAL at 1×  2027-01-07 20:59:25 UTC
      ⢀⡠⠔⠒⠋⠉N⠉⠙⠒⠢⢄⡀
    ⣠⠖⠁           ⠈⠲⣄     ┓    ╺━┓┏━┓   ISS
   ⡔⣀⡤⠴⠒⠚⠉⠉⠉⠉⠓⠒⠲⢤⣀  ⠈⢢    ┃  :  ━┫┃ ┃   contact begins at
  ^⠋⠁            ⠈⠙⠲⣄ ⢣   ┻    ╺━┛┗━┛   21:00:55
 ⢰⠃                 ⠈⠳⣄⡆
 W          +         ⠈E Plan   Unwind to -66.9°, 0.0° up, 1:23 to go
 ⠸⡄                   ⢠⠇ Dish   180.0°, 0.0° up, if it follows the plan
  ⢣                   ⡜  Cable  -90.0° ├───────────────●───────────────┤ 450.0°
```

| Key | What it does |
|-|-|
| Up, Down | Selects a pass |
| `s` | Skips it, or brings it back |
| `+`, `-` | Raises or lowers its priority: normal, high or urgent |
| `r` | Reads the predictions again |
| `w` | With `--bearings`, tries the next winding of the cables |
| `c` | With `--bearings`, confirms the winding. Without, clears the warning that reports jump at north |
| `x`, `g` | With `--pointing`, stops the dish, and lets it go again |
| `f` | In a rehearsal, runs at 1×, 10× or 60× |
| `q` | Quits |

When a key or a reload plans again, the bottom line says "Planning…", and the clock stands still until it's done. `s`, `+` and `-` act on the pass that was selected when you typed them, and do nothing if it has since set or been dropped by a reload.

On the sky plot, `●` is the dish's reported direction, `○` is where the plan has it, `*` is a satellite, `^` is where the selected pass rises, and `!` is where it's too fast to follow. In the list, **Start** is the rotation at which a pass's next contact begins. Its notes say if some of it is `too fast`, if the dish has to `unwind` for it, if the dish is elsewhere for some of it and skipping every other pass would have given it more (`clash`), if the rest of it, as one continuous turn, fits the rotation limits on no winding (`cable`), or if some is out of reach (`limit`). The strip at the bottom shows where each of the selected pass's seconds goes. If no other pass is to blame, the seconds that the dish gives up on read "can't catch up" (`<`).

From 60×14 up, the countdown, the selected pass's row and the whole warning always show. Below that, the board shows any warning and says that the terminal is too small, and the keys still work.

## With a real dish

    tmp/main examples/passes.csv --reports dish.log --min-rotation -180 --max-rotation 360 --turn-speed 2

Angles are in degrees. A *rotation* counts whole turns clockwise from north, so 10° and 370° face the same way with the cables wound differently. By default the dish turns from -90° to 450° and tilts from 0° to 90°, each at 3° a second. `--help` lists the options.

**Predictions** are one or more CSV files with these columns. Rows may be in any order, and lines of only spaces or tabs are ignored. Within a pass they can be up to 10 minutes apart, though every 30 seconds or less is more exact. A pipe, such as `<(command)`, can be read at the start, but not by `r`. Standard input can't, since that's for the keys.

    satellite,time,azimuth,elevation
    NOAA 19,2027-01-07T21:30:00Z,350.2,12.5
    NOAA 19,2027-01-07T21:30:30Z,2.4,15.1

**Reports** come from a file that the dish's controller appends to or replaces, about once a second. Its last whole line has the time, the rotation and the elevation:

    echo "$(date -u +%FT%TZ) 212.5 41.0" >> dish.log

If the dish is more than 1° from the plan, the board plans again from there, unless the dish only trails its table (see below). It warns if reports stop, can't be read, are mistimed or are past the limits. Setting the clock back doesn't make a report younger, and a mistimed one isn't trusted when the clock reaches it. While it shows one of those warnings, or "Off plan", the countdown says "unconfirmed until" in place of "in contact until", with the same figures. It takes every rotation at its word. If two in a row look like bearings that jump at north, it says so until you press `c`.

**If the controller gives only compass bearings,** add `--bearings`, and the board counts the turns. A number outside 0° to 360° is then a bad report. The first bearing takes the winding within the limits that's nearest `--start-rotation`, or the lower on a tie. The board warns that the winding is a guess unless only one fits, and again whenever it may have missed a turn. Check the cables, press `w` until the Dish line is right, and then press `c`, which clears the warning until the count is next in doubt. `w` goes to the next higher winding that fits, or round to the lowest, and plans again. Both keys need a readable report within 5 seconds of the clock.

## Driving the dish

    tmp/main examples/passes.csv --reports dish.log --pointing dish.csv

That keeps a table in dish.csv, for a controller that follows it and stands still when it has no row for the time:

    time,rotation,elevation,action,satellite
    2027-01-15T08:00:00Z,350.000,10.000,track,NOAA 19

It has 601 rows, a second apart, from the second in which it's written. The action is for the second that follows: `track`, `turn`, `unwind`, `catch up` or `wait`. With `--bearings`, the rotations are bearings. The table is replaced whole whenever the plan changes, and every 5 seconds, so the controller has to open it afresh, and its folder has to be writable. Each starts where the last has the dish, unless a report or `w` says otherwise.

A row is where the dish should be at its time, so a controller does best to head for the next row.

**If the controller takes fewer decimals,** add `--decimals` with 0, 1 or 2. The default is 3. With 0, that row has `350,10`, and with 1, `350.0,10.0`. Each angle is the plan's, rounded to the nearest, and a tie goes to the higher number, below zero too. A bearing that rounds to 360 is written as zero. A rounded `track` row still counts as contact, reports are still judged against the angles before rounding, and an earlier table may have any of these numbers of decimals.

Rounding never takes the dish past its limits or speed, which matters if those have more decimals than the table:
- A row that would round past a limit takes the nearest number within it. With `--min-elevation 5.4 --decimals 0`, the lowest row is 6.
- The plan's speeds are rounded down. With `--turn-speed 2.5 --decimals 0`, it turns at 2° a second, since rows would otherwise step by 3. That can cost contact.
- The board won't start if a speed rounds down to 0, or if no number that it could write is within an axis's limits.

**A dish that's up to two seconds behind** is left to get on with it. A trusted report *trails* if it's off the plan, but each axis is within 1° of the range over which the tables had the dish, from two seconds before the report's time to one second after. That range runs across tables, but never back before the dish was last stopped, or placed by a report or `w`. A report that trails changes neither plan nor table, and raises no warning. While it's the last report, the countdown says "unconfirmed until", with the same figures and `track` rows.

**To stop the dish,** the board writes the header alone. It does that:
- from `x` until `g`;
- until the first trusted report, and whenever the last was made over 30 seconds ago, whatever the clock has done since;
- while the last report that it could read is past the limits;
- while the winding is a guess, or the warning that reports jump at north stands;
- on `q`, Ctrl-C, SIGTERM, SIGINT, SIGHUP or SIGQUIT.

It says "Stopped" once the header is written. The dish is taken to stand where it stopped or where it reports, the figures are what you'd get if it went now, and contact is "unconfirmed".

**A stop doesn't wait for the terminal.** If that stops taking output, the keys and signals still work, except that Ctrl-Z is ignored. The screen is drawn afresh when it comes back. A board that has ended may wait for that before it exits.

**A table has one board at a time.** A second exits with 1 and says that another board is using it, however the path is spelled. The table is free again once the first has written its last header, or been killed. The lock is on an empty file beside it, here dish.csv.lock, which stays there, and which any user may write.

The board won't start if the table's path can't be written, is the file of reports, or holds anything but an earlier table. An empty file will do. If a later write fails, it warns "Can't write the table" and tries again each second. **Until one works, the dish follows the old table, even after `x`.**

## Limits
- Reports come from a file. Naming a pipe gets a warning, and can kill a controller that's waiting to write to it.
- Only the last 4 KB of that file are read. A report that arrives with more error text than that after it is missed, even if it's past the limits, and the dish is then only stopped by 30 seconds of silence.
- Predictions can't be piped to standard input.
- Predictions that are cut short within their last number load with no warning, so 12.5° can be read as 1°.
- Reloading a file that's half written loses the skips and priorities of the passes that it lacks.
- Two editions of one pass, with rows at different times, are woven together with no warning.
- One grazing pass with a single row above the horizon gets the whole file refused. So can rows a second apart across a leap second.
- The controller's clock has to be right. If it's a few seconds slow, each new table begins in its future, and the dish is mostly off plan.
- A dish that's parked over 1° outside its limits stays stopped, even after `g`.
- Tables take over by whole seconds. A dish that's partway through a second's move can be that far from the new table, and be called off plan.
- Rounding uses up some of the 1° that a report may be off. Whole degrees take up to half of it, or nearly all of it beside a limit that isn't a whole degree.
- Rounding the speed down can cost a whole pass, with only `too fast` to show for it.
- With `--bearings`, a row that rounds to 360 is written as 0, which a controller may take for the other end of its cable.
 contact, since the figures are for a dish that's on time.
- A dish that's more than two seconds behind is planned for again, and may crawl or stall.
- A dish that trails can be called off plan just after a stray report, or after a stop that ends before it has reported where it stands. After a stray report while writes fail, that can last until one works.
- A stray report reaches the table until the next.
- `x` waits for "Planning…", so it's no emergency stop. So do the other stops. It can also wait for keys that were typed after it, and very large predictions or limits take many seconds to plan.
- A board that's killed, or suspended by Ctrl-Z, leaves up to ten minutes of rows.
- Another board isn't noticed if, since it started, the lock file or its folder has been removed or replaced, or a link on its path has been pointed elsewhere. Nor is it on a disk that has no locks, or from another machine if the disk doesn't share them. Two hard links count as two tables, as they are after the first write.
- The board only knows of a stall once the terminal's buffers are full. Until then, as on any slow link, its selection can be ahead of the one that you see.
- A report that reaches the file only after the clock was set back is dated by the clock as it is then.
- With `--bearings`, the time that the dish had to go round goes by the reports' own times. If the clock is set back during a silence, the count can be out with no warning.
- Tables aren't synced to the disk, so a power cut can leave an older one, or part of one.
- A plan starts when its report was made, so a late report can overstate contact by up to 5 seconds.
- One stray report is planned from until the next. With `--bearings`, two that agree can put the count out.
- There's no beam width, tipping over or acceleration. A near miss isn't contact, elevation ends at 90°, and each axis has one top speed.
- 23:59:60 is the same second as the next.
- Figures and notes can be cut short, such as "Expected contact" in a rehearsal at 60 columns, or the contact time of a two-week pass at any width.
- At 60×14 a warning has eight rows. One that names a path of several hundred characters can push the list off the screen.

## What's proved
The proofs hold whatever the planner proposes. They begin once a pass or a report has been read, or a key has been matched with its action, and end with the numbers that are handed to the screen or the table. They're about the plan, and not what a real dish does. They don't rule out a panic, or say how soon a key or a stop takes effect.

**The plan**
- **Limits and speed.** A plan stays within the dish's limits, and neither axis moves faster than its speed.
- **One plan to the next.** Each plan starts where the last had the dish, even after a reload or a clock that's set back. Only a report or `w` can start it elsewhere. A skip or priority key that changes no choice leaves the plan alone.
- **Contact.** A second is contact only if the plan has the dish on the satellite at both of its ends, having taken the short way between them, across north too. A move to unwind or catch up adds no contact, and no second goes to two passes.
- **The figures.** A pass's contact time is the number of such seconds that are left, and "Expected contact" is their sum. The large countdown runs to the second at which the contact under way ends, or the next begins. Each second that's left of a pass is marked as contact just if it is, and a cell of the strip is contact only if all that's left of it is.
- **Too fast.** A second is found to be too fast just if a satellite within reach outruns either axis, at the plan's speeds. Showing that is only tested.
- **Skips.** The plan doesn't follow a skipped pass, or move for it. A skip or a change of priority applies to no pass but the one that its key was matched with, or a newer prediction of it, and never to one that has set. After a reload, a pass is skipped just if it's matched with one that was.

**The table**
- **Rows.** They're the plan's next 601 seconds, rounded. They keep to the dish's limits, and to its speed from row to row. A row is `track` just if its second is contact, and is then for that pass.
- **One table to the next.** Before rounding, the first row is where the last table written has the dish, or where it stopped, however long planning took or writes failed. The exceptions are a report, `w` and a clock that's set back.
- **When a write is due.** After a write that worked, the next is due once the dish should stop or go, or its rows are from an older plan, and before those rows are 10 seconds old.
- **Rounding.** Each angle is the nearest to the plan's with that many decimals, or the higher on a tie. If that's past a limit, it's the nearest within it, which is less than one place off. The plan has the dish's own limits, and its speeds rounded down to that many decimals.
- **Stops.** The table has no rows in these cases, and no others: from `x` until `g`; while the board has no record of a trusted report from the last 30 seconds; while the last readable report is over 1° past a limit; while the winding is a guess; and while the warning of a jump at north stands. That a reload keeps those warnings is only tested.
- **Silence.** No change of the clock starts a stopped dish. Only a trusted report ends a silence. It's counted from no later than that report's time, never shrinks, and keeps up with a timer that can't be set. Reading that timer, dating a report that was stamped ahead or read late, and not stopping too soon are only tested.

**Reports**
- **Trust.** A report is trusted only if it's within 5 seconds of the clock, it's at most 1° past a limit, and "Bad report" doesn't stand. A new one is timed by the clock alone, unless that has lost time since the reports were last read. Once the latest is mistimed, neither the clock nor reading it again gets it trusted. That an unreadable line raises that warning, and a good one clears it, is only tested.
- **On plan.** A report is on plan if each axis is within 1° of the plan during the report's second, or now if that's earlier. If it was made before the plan starts, the dish only has to have had time to get there. With `--pointing`, it may agree with the last table written instead.
- **Off plan.** Any other new trusted report sets the warning, and the plan starts from it, unless it trails. Neither the first report nor one from a stopped dish sets the warning. After the first, a report that isn't trusted never changes the plan.
- **Time to move.** A plan from a trusted report starts when that was made, or now if that's earlier. It starts now if the report isn't trusted, or the dish is stopped or about to be.
- **Trailing.** A report that would be off plan trails just if it's within 1° of the range that the board remembers of its tables. That includes a report of any rounded row that it remembers, up to two seconds late. It never sets the warning. It leaves the plan alone too, unless a stray report, `w` or a clock that was set back has come since the last table was written.
- **What's remembered.** The board keeps the last seven seconds of its tables through reloads, new tables and keys other than `w`. It forgets them when it stops the dish, and keeps only the new plan's after an off-plan report or `w`. What it keeps after the clock is set back, or after a report that's on plan, is only tested.

**Counting turns**
- **Without `--bearings`,** a report is kept just as it was read, and no turns are counted.
- **With `--bearings`,** counting only adds whole turns. A number outside 0° to 360° is a bad report that leaves the count alone.
- **The first bearing.** No winding within the limits is nearer the starting rotation than the one that it takes. That's a guess if there's another.
- **Each later bearing.** One step of the count is right if it's called certain, even just after a stray. That assumes that the bearing is true, the dish kept to its limits and speed, and the count two bearings ago was right or a guess. A guess is never over 1° past a limit, if the dish can face that way within them. That these steps add up to a right count over a whole run is only tested.
- **`w` and `c`.** `w` passes over no winding within the limits, and makes the count a guess. It changes the plan only if it changes the count, and then starts it from there. `c` ends the guess and leaves the count as it is. Without a fresh report, neither changes the count or the plan. What counts as fresh is only tested.

## What's only tested
- That the plan gets the most contact possible, by priority, and then turns least, and so that a skip or a raise does no harm. It's compared with a search of every possible movement in small generated skies.
- Whole runs of bearings, and spotting a stray number or a jump at north. The rotation is compared with a generated dish's, at up to 15° a second, through silences, single strays, runs of up to five error codes, `w` and true confirmations. From the first bearing on, each true one has to be used, and a count that's wrong has to come with a warning.
- That `clash` means other passes cost this one contact. What a pass would get alone is compared with that search of every movement, and each clash in generated shifts with a plan for that pass alone. The note `cable` is compared with a try of every winding.
- That each key carries out its own action and no other, and so that only `g` ends `x`.
- When the board says "unconfirmed until", "Stopped" or "Planning…", that keys typed ahead go to the right pass, and what shows on a small terminal.
- That a stop doesn't wait for the terminal, in generated stalls and on a real pseudo-terminal. That a table has one board at a time, with boards that start, end and are killed in generated orders.
- The table's text, its bearings and the actions other than `track`; that it's written when it's due and in its first second; refusing a path; and stopping on the way out. In generated shifts with slow planning, failed writes and late or bad reports, a dish obeys the text of each table, and has to keep to its limits and speed.
- Whole runs of a dish that trails. In those same shifts, a dish that's one or two seconds behind must never be called off plan or held back, though with `--bearings` it may be called off plan while its winding is a guess. Reports on either side of each edge of the range are judged by the tables' text.
- Whole runs with `--decimals`. In those shifts, with limits, speeds and passes that aren't whole degrees, the text has to have just that many decimals and be rounded from the plan. A dish that obeys it, on time or behind, has to pass the same checks.
- Which passes a reload matches up, that it keeps priorities and warnings, which pass is selected, that an old first report is used, and that a dish which follows the plan isn't called off plan.
- Which mark a second gets if it isn't contact, and turning the figures into characters. The header, the large countdown and the strip are read off generated screens.
- Reading options, predictions and reports, filling in a path between its rows, and the rest of the screen.

Indexes, overflow and the ranges of angles are checked as it runs, where the compiler hasn't proved them. So is the rule that the planner proposes its moves in order of time.

A week of 50 satellites (2,100 passes) takes about a second to load, and as long after a key that changes the plan. It uses 250 MB, and up to 700 MB while it reloads, or 950 MB if the terminal is stalled. With `--pointing`, a stopped dish is planned for again each second, which takes under a tenth of a second and up to 100 MB more.
