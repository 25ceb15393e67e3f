# Notes

## Open questions about the spec
None.

## Rules that must always hold
1. I'm never told to fly a damaged sail, or one that's beyond its wind limit.
2. I'm never told to steer into the zone that's too close to the wind to sail.
3. With symmetric tables, mirrored readings get me mirrored angles, in whole degrees.
4. I'm told to change safe sails only if the change repays its time: it gets me to the mark sooner,
   or, where no sails can reach the mark, leaves me further on after an hour.
5. A target speed is one that the tables support, and never more than the boat has been measured at.
6. Once the server has confirmed that a sail is damaged, it stays damaged until the crew say that
   it's repaired, whatever restarts or arrives late.
7. Displays that send the same readings and `keep` get the same advice, unless a report is handled
   between them.
8. The server never gives advice while its saved damage names a sail that the boat file lacks.
9. Once the server has answered my report of a torn sail with `OK`, `not_saved` or `maybe_saved`, it
   doesn't advise that sail for as long as it runs, unless a repair is confirmed.
10. `STEADY` never advises a sail whose limit is below the wind of any sample that got `OK` and is in
    the gust window, unless a reset or a restart has come since. Nor does it advise a heading in the
    no-go zone of either the mean wind or the latest. A latest wind of 0.00 knots has no such zone.
11. With symmetric tables, mirrored samples and marks get me mirrored angles, in whole degrees.
12. While the feed is live, displays that ask `STEADY` with the same mark and `keep` get the same
    advice, unless a sample or a report is handled between them.
13. A request without `keep` is advised the best sails, whatever any display has asked to keep.
14. Every target comes from the table of the combination that `sails` names.
15. When I'm shown `better`, it and any `saves` are just what I'd be advised without `keep`.
16. A sail whose latest damage report couldn't be saved is shown as `unsaved` for as long as the server
    runs.
17. A straight course dead downwind never has me gybe for a target that's no higher.

## Other rules
- A table is interpolated linearly, in wind and in angle. Below its first wind, the speed falls to
  nothing in a calm, and above its last it stays level. Sails aren't flown at an angle outside their rows.
- The true wind is rounded to a degree and a hundredth of a knot before anything is judged by it.
  Leeway and heel aren't allowed for.
- A sail's limit is in true wind over the water, and it may be flown at exactly its limit.
- Wind from dead ahead or astern has a side too, so `0S` mirrors to `0P`, and `180S` to `180P`.
- The feed is still live exactly 10 seconds after the latest sample. Setting the server's date doesn't
  affect it.
- A mean direction that's exactly between two degrees goes either way, but the opposite way in its
  mirror image. A vector average of exactly 0.005 knots rounds up, so it has a direction of its own.
- For `STEADY`, the tack that she's on is the side that the mean wind is on.
- A `FEED` or a `STEADY` with a wrong field is told so, and not `old_sample` or `no_wind`.
- A `keep` with no `=` has a bad value, so it's reported after any other wrong field. A second `keep`
  is a `repeated_field`, like any other.
- A zigzag is sailed under one combination, and begins with the leg that takes the smaller turn.
  Both legs may be on one tack, where the table has a hollow. A tack or a gybe costs no time, beyond
  the margin in `zigzag_gain_percent`.
- A zigzag's `share` is rounded up, so it's 100 if the second leg takes less than 1% of the time.
- Dead downwind may be sailed on either gybe, each by its own table. For a leg of a zigzag or an
  unreachable mark, that goes by the speed made good, and not by the target. For an unreachable mark,
  the present gybe wins a tie.
- For an unreachable mark, the advised heading is the one that gains the most toward it, or loses the least.
- A change costs the `change_seconds` of each sail that comes down or goes up, in any current.
  The sails that are up win a tie, to the whole second, and otherwise the faster ones do.
- The zigzag margin only applies within a combination. A change to sails that zigzag can pay by less,
  if it also beats every zigzag under the present sails. A change to sails that go straight only has
  to beat the course that would be advised.
- If the safe sails that are up won't move the boat, a change is judged against drifting with the
  current. If it wouldn't repay its time, the answer is `becalmed`, whatever the wind.
- Sails that reach the mark always pay against ones that don't, even at a distance of 0.
- Where no sails reach the mark, a change loses all that the new sails would have sailed through
  the water meanwhile.
- Damage to a sail counts at every reef, and so does its repair. That goes by the present boat file.
  If an edit to it leaves one sail on the list under two names, each takes a repair.
- A damage report is always believed, so a late copy can mark a repaired sail as damaged again,
  or be saved after the first copy was told `not_saved`.
- Damage counts once it's answered, and not while it waits for the disk.
- Damage that isn't saved doesn't make an earlier repair stale.
- Damage to a sail that the boat lacks is answered `unknown_sail`, whatever state the disk is in.
- A report of damage that's still waiting for the disk when a newer one for that sail fails may be
  confirmed, but it leaves the sail unsaved.
- A repair that's already waiting for the disk when its sail's damage fails to be saved may be
  confirmed, but it leaves the sail unsaved.
- The crew may report hoisting sails that are damaged. The advice is then to change them.
