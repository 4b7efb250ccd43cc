# Notes

## Rules that must always hold
1. No plan or table takes my dish past its limits or its speed. That holds during a pass, between two, from row to row and, reports and `w` apart, when one plan or table takes over from another. With `--bearings`, it takes a controller which goes the short way to each row.
2. When a satellite crosses north, the dish makes a small turn and carries on. It doesn't swing round.
3. A second spent unwinding or catching up is never counted as contact, and no second is counted for two passes. A row says `track` just if its second is counted.
4. A pass that I skip gets no time, and skipping it never makes the rest of the plan worse.
5. A pass never loses contact to a pass of lower priority, and raising its priority never costs it contact.
6. A pass never shows `clash` unless other passes cost it contact.
7. A key never skips, raises or lowers a pass other than the one that was selected when I typed it.
8. The plan starts from where the dish says it is, unless it's only trailing its tables. I'm warned when a report can't be trusted, and when a trusted one is off plan.
9. A dish that follows its tables, rounded or not, up to two seconds behind is never called off plan or held back by its reports. That takes a controller whose clock is right, and has three exceptions:
   - The dish is partway through a second's move when a new plan takes over.
   - A stop was so short that the dish hasn't reported where it stands.
   - A stray report has just come. While writes fail, that can last until one works.
10. Without `--bearings`, the board never adds or removes a turn. With it, from the first report on, true bearings and true confirmations never leave me a turn out without a warning, if the dish keeps to its limits and speed, and the reports' clock isn't set back.
11. Rounding never builds up. In every table, each angle is within half of its last place of the plan's, or of its bearing. Only where that would pass a limit, against rule 1, is it further off, and then by less than one place.
12. While the dish should be stopped, no row is written. A stop waits for "Planning…" and for a write that works, but never for the terminal, and no second board undoes it. README.md's limits say when one can't be noticed.
13. Once over 30 seconds have really passed since the last trusted report was made, the dish is stopped until a new one comes, whatever the clock does.
14. Setting the clock back never makes a report younger, and one that has been mistimed is never trusted later, nor taken as fresh by `w` or `c`. That holds with or without `--pointing`.

## Other rules

### Predictions
- Between two rows, a satellite is taken to follow the shortest arc across the sky. A pass ends at the horizon, or at a gap of over 10 minutes.
- A file is refused whole for a bad row. That includes a row above the horizon with no neighbor, two directions for one time, and opposite directions in consecutive rows. Lines of only spaces or tabs are ignored.

### The plan
- Rotation limits are within ten turns of north, and speeds are below 180° a second.
- Among passes of equal priority, the most contact in total wins, even if that leaves a pass early or drops it. Among equal plans, the one with the least turning between passes wins.
- The dish leaves for its next contact as soon as it's free, and waits there. A move of more than half a turn is called unwinding.
- If the clock is set back, the board plans again from where the dish has got to. The next table starts there too, by rule 1, whatever the last had for that second, unless a report has the dish back on one of its rows.

### The screen and the keys
- Contact times count only what's still to come, and a pass leaves the list when it sets.
- `clash` shows only while some of the pass's "dish elsewhere" seconds are still to come. So a pass that loses time to another only by unwinding or catching up doesn't show it.
- For the note `cable`, a flip of exactly half a turn at the zenith may go either way, and parts of the pass that the dish can't tilt to count too.
- If no other pass is to blame, the seconds that the dish gives up on read "can't catch up" (`<`) in the strip. A cell of the strip is contact only if all that's left of it is.
- From 60×14 up, the countdown, the selected pass's row and the whole warning always show. Below that, the board shows any warning and says that the terminal is too small, and the keys work.
- When room is short, the sky plot gives way first, also to a warning or a countdown that's too wide to fit beside it. The strip is next, then the Plan, Dish and Cable lines, and then the bottom line.
- Raising a skipped pass brings it back. Skips and priorities last through a reload, for a pass of the same satellite at an overlapping time, but not through a restart. A pass that overlaps several older ones is skipped if any was, and takes their highest priority.
- When a key or a reload plans again, the bottom line says "Planning…", and the clock stands still until it's done. A key that changes no choice leaves the plan alone.
- Keys that are typed during "Planning…" are carried out afterward, in order, except that a reload goes last. Arrows among them move through the list that was showing, as they do while the terminal takes no output.
- If a reload has split the selected pass, a key acts on each part. If it has joined it to another, the key acts on the whole, with the skip and priority that it took over. If the pass has set or been dropped, the key does nothing.
- While the terminal takes no output, the keys and signals work, except that Ctrl-Z is ignored. The screen is drawn afresh when it comes back. A board that has ended may wait for that before it exits.

### Reports
- A report is new if it differs from the last readable one, and each is compared with the plan once. It's on plan if each axis is within 1° of the plan during the report's second, or now if that's earlier. A late one, made before the plan last changed, is off plan if the dish couldn't have got from there to where that plan starts, at the plan's speeds.
- A report that's over 5 seconds from the clock, or over 1° past a limit, is shown but doesn't change the plan. The exception is the first report within the limits, which is used whatever its time.
- A plan from a trusted report starts when that was made, or now if that's earlier. It starts now if the report isn't trusted, or the dish is stopped or about to be.
- Since its last trusted report, the dish is assumed to have followed the plan. With `--pointing`, it's assumed to have followed the last table that was written, and to stand at its last row once that runs out.
- A report that was over 5 seconds ahead keeps that warning until it no longer is and 5 seconds have passed since it was read. "No report for" then counts from when it was read.
- If the clock has been set back since the reports could last be read, a new one is taken to have been made before that, if it could have been.
- A trusted report trails if it's off the plan, but each axis is within 1° of the range over which the tables had the dish, from two seconds before the report's time to one second after. It raises no warning. While it's the last report, contact is "unconfirmed", which never changes the figures or the `track` rows.
- That range runs across tables, but never back before the dish was last stopped, or placed by a report or `w`. It goes by the report's own time, even if that's ahead of the clock. If the clock is set back, the last few seconds of the range move back with it.
- A late report places the dish when it was made. From then until it was read, the new plan stands in for the tables in that range.

### Counting turns
- Without `--bearings`, two reports in a row that look like bearings which jump at north raise a warning. It shows beside any other until `c`, which needs no fresh report for that. A rotation outside 0° to 360° between two others keeps them from counting as a jump.
- With `--bearings`, one stray bearing between two good ones doesn't change the count of turns.
- A bearing outside 0° to 360° is a bad report. The first good one takes the winding that fits and is nearest `--start-rotation`, or the lower on a tie, and is a guess unless only one fits.
- A winding fits if it's at most 1° past a limit, as for any report. So with a limit of 450°, a first bearing of 91° is a guess.
- After a silence with time to go round the other way, the board assumes the short way, or the nearest winding within the limits if that's past one. It warns that this is a guess until the dish has been seen to stay where the limits allow only one winding. A count that isn't a guess can go past a limit, and raises that alarm.
- `w` goes to the next higher winding that fits, or round to the lowest, and plans again. `c` clears the warning until the count is next in doubt.
- `w` and `c` are refused while the last report is a bad one, however recent the one before it. They do work on a fresh report that's past a limit, and `w` doesn't raise "Off plan".

### Stops
- A silence is counted in whole seconds from the report's time, or from when it was read if that's earlier. Setting the clock forward adds to it.
- A report stops the dish as past the limits if it's over 1° past one, whatever its time. With `--pointing`, the last readable report counts even if a bad line came before the board could read it.
- A stopped dish is taken to stand where it stopped or where it reports. The figures are what you'd get if it went now, and contact is "unconfirmed".
- Once the header alone has been written, no report raises "Off plan", even if the dish has moved. A late one, made before the stop, leaves the dish where it stopped if it could have got there.
- If the header can't be written on the way out, the board tries for two more seconds, and then says that the dish wasn't stopped and exits with a failure.

### Rounding
- Each angle has just the decimals that were asked for, as in `350,10` or `350.0,10.0`. A tie goes to the higher number, below zero too.
- A row that would round past a limit takes the nearest number within it. With `--min-elevation 5.4 --decimals 0`, the lowest row is 6.
- A rounded `track` row counts as contact, and reports are judged against the angles before rounding.
- Speeds are rounded down to that many decimals, so `--turn-speed 2.5 --decimals 0` turns at 2° a second. The contact times and `too fast` go by the slower speeds, but counting turns and spotting a jump at north go by `--turn-speed` itself.
- The board won't start if a speed rounds down to 0, or if no number that it could write is within an axis's limits.

### The table's file
- The board won't start if the table's path can't be written, is the file of reports, or holds anything but an earlier table. That's the header and any number of well-formed rows, with any decimals. An empty file will do.
- A second board exits with 1 and says that another is using the table, however its path is spelled. Other refusals of the path come first, and leave no lock file.
- The table is free again once its board has written its last header or been killed, but not while it's suspended. The lock file stays, and any user may write it.
- The header is first written once the predictions have loaded, and the header alone is written again as often as a table is. Lines end in LF.
- A table is written only in the second that it starts in. If planning overruns that three times running, it counts as a failed write.
- While writes fail, the plan keeps starting from where the last table has the dish, and a dish that follows that table isn't off plan. One that reports from elsewhere is taken to stay there until its next report. If that's on the old table or trails it, the plan goes back to that table, by rule 1.
