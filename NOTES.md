# Notes

## Rules that must always hold
1. I'm never told to fly a damaged sail, or one that's beyond its wind limit. For `STEADY`, that means
   the wind of any sample that got `OK` and is in the gust window, unless a reset or a restart has
   come since.
2. I'm never told to steer into the no-go zone, which is too close to the wind to sail. For `STEADY`,
   that means the zones of both the mean wind and the latest. A latest wind of 0.00 knots has none.
3. With symmetric tables, mirrored readings, or mirrored samples and marks, get me mirrored angles, in
   whole degrees.
4. I'm told to change safe sails only if the change repays its time: it gets me to the mark sooner,
   or, where no sails can reach the mark, leaves me further on after an hour.
5. Every target speed comes from the table of the combination that `sails` names, and is never more
   than the boat has been measured at.
6. Once the server has confirmed that a sail is damaged, it stays damaged until the crew say that
   it's repaired, whatever restarts or arrives late.
7. Displays that send the same `TARGET` get the same advice, unless a report is handled between them.
   So do those that send the same `STEADY` while the feed is live, unless a report or a sample is.
8. The server never gives advice while its saved damage names a sail that the boat file lacks.
9. Once the server has answered my report of a damaged sail with `OK`, `not_saved` or `maybe_saved`, it
   doesn't advise that sail for as long as it runs, unless a repair is confirmed. For as long as it
   runs, it also shows a sail as `unsaved` if the latest report of its damage couldn't be saved.
10. When I'm shown `better`, it and any `saves` are just what I'd be advised without `keep`.
11. A straight course dead downwind never has me gybe for a target that's no higher.

## Other rules

### The wind and the tables
- A table is interpolated linearly, in wind and in angle. Below its first wind, the speed falls to
  nothing in a calm, and above its last it stays level. Sails aren't flown at an angle outside their rows.
- The true wind is rounded to a degree and a hundredth of a knot before anything is judged by it.
  Leeway and heel aren't allowed for.
- A sail's limit is in true wind over the water, and it may be flown at exactly its limit.
- Wind from dead ahead or astern has a side too, so `0S` mirrors to `0P`, and `180S` to `180P`.
- The feed is still live exactly 10 seconds after the latest sample. Setting the server's date doesn't
  affect it.
- A mean direction that's exactly between two degrees goes either way, but the opposite way in its
  mirror image. A vector average of exactly 0.005 knots rounds up, so it has a direction of its own.
- For `STEADY`, the tack that she's on is the side that the mean wind is on.

### Wrong requests
- A `FEED` or a `STEADY` with a wrong field is told so, and not `old_sample` or `no_wind`.
- A `keep` with no `=` has a bad value, so it's reported after any other wrong field. A second `keep`
  is a `repeated_field`, like any other.

### The course
- A zigzag is sailed under one combination, and begins with the leg that takes the smaller turn.
  Both legs may be on one tack, where the table has a hollow.
- A zigzag's `share` is rounded up, so it's 100 if the second leg takes less than 1% of the time.
- Dead downwind, a leg of a zigzag or toward an unreachable mark takes its gybe by the speed made good,
  and not by the target. For an unreachable mark, the present gybe wins a tie.
- For an unreachable mark, the advised heading is the one that gains the most toward it, or loses the least.

### Changing sails
- The sails that are up win a tie, to the whole second.
- Sails that reach the mark always pay against ones that don't, even at a distance of 0.
- Where no sails reach the mark, a change loses all that the new sails would have sailed through
  the water meanwhile.

### The crew's reports
- A repair counts at every reef that the present boat file gives the sail. If an edit to the file
  leaves one sail on the list of damage under two names, each takes a repair.
- A damage report is always believed, so a late copy can mark a repaired sail as damaged again,
  or be saved after the first copy was told `not_saved`.
- Damage to a sail that the boat lacks is answered `unknown_sail`, whatever state the disk is in.
- A report of damage that's still waiting for the disk when a newer one for that sail fails may be
  confirmed, but it leaves the sail unsaved.
- A repair that's already waiting for the disk when its sail's damage fails to be saved may be
  confirmed, but it leaves the sail unsaved.
- The crew may report hoisting sails that are damaged. The advice is then to change them.
