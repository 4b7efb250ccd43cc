# Antenna Pass Countdown

A ground station board for the terminal. It counts down to satellite passes, and works out how the dish must turn to get the most contact without running out of cable. It advises the operator, and doesn't drive the dish.

    stet build
    tmp/main examples/passes.csv --rehearse

That plays six made-up passes on a pretend clock. Press `f` to speed it up.

```
 Expected contact 1:09:47              REHEARSAL at 1×  2027-01-07 20:59:25 UTC
      ⢀⡠⠔⠒⠋⠉N⠉⠙⠒⠢⢄⡀
    ⣠⠖⠁           ⠈⠲⣄     ┓    ╺━┓┏━┓   ISS
   ⡔⣀⡤⠴⠒⠚⠉⠉⠉⠉⠓⠒⠲⢤⣀  ⠈⢢    ┃  :  ━┫┃ ┃   contact begins at
  ^⠋⠁            ⠈⠙⠲⣄ ⢣   ┻    ╺━┛┗━┛   21:00:55
 ⢰⠃                 ⠈⠳⣄⡆
 W          +         ⠈E Plan   Unwind to -66.9°, 0.0° up, 1:23 to go
 ⠸⡄                   ⢠⠇ Dish   180.0°, 0.0° up, if it follows the plan
  ⢣                   ⡜  Cable  -90.0° ├───────────────●───────────────┤ 450.0°
```

| Key | What it does |
|-|-|
| Up, Down | Selects a pass |
| `s` | Skips it, or brings it back |
| `+`, `-` | Raises or lowers its priority: normal, high or urgent |
| `r` | Reads the predictions again |
| `f` | In a rehearsal, runs at 1×, 10× or 60× |
| `q` | Quits |

On the sky plot, `●` is the dish's reported direction, `○` is where the plan has it, `*` is a satellite, `^` is where the selected pass rises, and `!` is where it's too fast to follow. In the list, **Start** is the rotation at which a pass's next contact begins. Its notes say if some of it is `too fast`, if the dish has to `unwind` for it, if the dish is elsewhere for some of it (`clash`), or if some is out of reach (`limit`). The strip at the bottom shows where each of the selected pass's seconds goes.

## With a real dish

    tmp/main examples/passes.csv --reports dish.log --min-rotation -180 --max-rotation 360 --turn-speed 2

Angles are in degrees. A *rotation* counts whole turns clockwise from north, so 10° and 370° face the same way with the cables wound differently. By default the dish turns from -90° to 450° and tilts from 0° to 90°, each at 3° a second. `--help` lists the options.

**Predictions** are one or more CSV files with these columns. Rows may be in any order. Within a pass they can be up to 10 minutes apart, though every 30 seconds or less is more exact.

    satellite,time,azimuth,elevation
    NOAA 19,2027-01-07T21:30:00Z,350.2,12.5
    NOAA 19,2027-01-07T21:30:30Z,2.4,15.1

**Reports** come from a file that the dish's controller appends to or replaces, about once a second. Its last whole line has the time, the rotation and the elevation:

    echo "$(date -u +%FT%TZ) 212.5 41.0" >> dish.log

If the dish is more than 1° from the plan, the board plans again from there. It warns if reports stop, can't be read or are past the limits. If the controller gives only compass bearings, the board counts the turns, and warns when it may have missed one.

## What's proved
These hold for every plan, whatever the planner proposes:
- It stays within the dish's limits, and from one second to the next neither axis moves faster than its speed.
- A second is contact only if the plan has the dish on the satellite at both of its ends, having taken the short way between them, across north too. A move to unwind or catch up adds no contact, and no second goes to two passes.
- A pass's contact time is the number of such seconds that are left.

## What's only tested
- That the plan gets the most contact possible, by priority, and gives none to a skipped pass. It's compared with a search of every possible movement in small generated skies.
- That a new plan starts from where the last one left the dish, or from its report.
- Reading predictions and reports, filling in a path between its rows, marking stretches, and all that's on the screen.

A week of 50 satellites (2,100 passes) takes about a second to load, and as long after a key that changes the plan. It uses 240 MB, and up to 650 MB while it reloads.
