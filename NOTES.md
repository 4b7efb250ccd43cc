# Notes

## Open questions
- **How does the dish report its direction?** The spec names no protocol. The board reads the last line of a file that the dish's controller writes. It only advises, and sends the dish no commands.
- **Is a near miss contact?** The spec gives no beam width. A second counts only if the plan has the dish exactly on the satellite at both of its ends, so a wide beam will hear a little more than the board expects.
- **Can the dish tip over backward, or does it take time to speed up?** We assume neither. Elevation ends at 90°, and each axis has one top speed.

## Rules that must always hold
1. The plan never turns or tilts my dish past its limits.
2. The plan never asks my dish to move faster than it can, during a pass or between two.
3. When a satellite crosses north, the dish makes a small turn and carries on. It doesn't swing round.
4. A second spent unwinding or catching up is never counted as contact, and no second is counted for two passes.
5. A pass that I skip gets no time, and skipping it never makes the rest of the plan worse.
6. A pass never loses contact to a pass of lower priority, and raising its priority never costs it contact.
7. The plan starts from where the dish says it is, and I'm told when that report can't be trusted.
