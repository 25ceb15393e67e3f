# Notes

## Open questions about the spec
- **Should damage count while it waits for the disk?** It counts once it's answered. A disk that
  hangs, and doesn't fail, gives no answer, so the sail stays in the advice meanwhile.
- **Should damage that isn't saved make an earlier repair stale?** It doesn't move `rev`. So if a sail
  on the saved list is mended and tears again, and that report isn't saved, a repair that was delayed
  until after it is still confirmed.

## Rules that must always hold
1. I'm never told to fly a damaged sail, or one that's beyond its wind limit.
2. I'm never told to steer into the zone that's too close to the wind to sail.
3. With symmetric tables, mirrored readings get me mirrored angles, in whole degrees.
4. I'm told to change safe sails only if the change repays its time: it gets me to the mark sooner,
   or, where no sails can reach the mark, leaves me further on after an hour.
5. A target speed is one that the tables support, and never more than the boat has been measured at.
6. Once the server has confirmed that a sail is damaged, it stays damaged until the crew say that
   it's repaired, whatever restarts or arrives late.
7. Displays that send the same readings get the same advice, unless a report is handled between them.
8. The server never gives advice while its saved damage names a sail that the boat file lacks.
9. Once the server has answered my report of a torn sail with `OK`, `not_saved` or `maybe_saved`, it
   doesn't advise that sail for as long as it runs, unless a repair is confirmed.

## Other rules
- A table is interpolated linearly, in wind and in angle. Below its first wind, the speed falls to
  nothing in a calm, and above its last it stays level. Sails aren't flown at an angle outside their rows.
- The true wind is rounded to a degree and a hundredth of a knot before anything is judged by it.
  Leeway and heel aren't allowed for.
- A sail's limit is in true wind over the water, and it may be flown at exactly its limit.
- Wind from dead ahead or astern has a side too, so `0S` mirrors to `0P`, and `180S` to `180P`.
- A zigzag is sailed under one combination, and begins with the leg that takes the smaller turn.
  Both legs may be on one tack, where the table has a hollow. A tack or a gybe costs no time, beyond
  the margin in `zigzag_gain_percent`.
- A zigzag's `share` is rounded up, so it's 100 if the second leg takes less than 1% of the time.
- Dead downwind may be sailed on either gybe, each by its own table. The present one wins a tie.
- For an unreachable mark, the advised heading is the one that gains the most toward it, or loses the least.
- A change costs the `change_seconds` of each sail that comes down or goes up, in any current.
  The sails that are up win a tie, to the whole second, and otherwise the faster ones do.
- The zigzag margin only applies within a combination. A change to sails that zigzag can pay by less,
  if it also beats every zigzag under the present sails. A change to sails that go straight only has
  to beat the course that would be advised.
- If the safe sails that are up won't move the boat, a change is judged against drifting with the
  current. If it wouldn't repay its time, the answer is `becalmed`, whatever the wind.
- Sails that reach the mark always pay against ones that don't, even at a distance of 0.
- Where no sails reach the mark, a change loses all that the new sails would have sailed through
  the water meanwhile.
- Damage to a sail counts at every reef, and so does its repair. That goes by the present boat file.
  If an edit to it leaves one sail on the list under two names, each takes a repair.
- A damage report is always believed, so a late copy can mark a repaired sail as damaged again,
  or be saved after the first copy was told `not_saved`.
- Damage to a sail that the boat lacks is answered `unknown_sail`, whatever state the disk is in.
- A sail that's on the saved list under a reef's name isn't unsaved.
- A repair that's already waiting for the disk when its sail's damage fails to be saved may be
  confirmed, but it leaves the sail unsaved.
- The crew may report hoisting sails that are damaged. The advice is then to change them.
