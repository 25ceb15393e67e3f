# Notes

## Open questions about the spec
- **Should damage count even if it can't be saved?** The crew are told `not_saved`, and the sail stays
  in the advice. It could be held in memory, but then one `rev` could mean two lists of damage.
- **Does the current carry the boat during a change?** If the mark can be reached, a change costs its
  `change_seconds` in any current. If those are seconds of sailing through the water, they cost more
  in a foul tide and less in a fair one. Against 2 knots, the sample boat is told that leaving her
  storm sails saves 16 seconds, where by that reckoning it would lose 97.
- **How far is the mark?** Whether a sail change repays its time depends on that, and the spec's
  displays send only a bearing. A display may add a distance. Without one, the change is judged over
  the usual leg that the boat file gives.
- **How does the server learn what's up and what's damaged?** The spec doesn't say. The crew tell
  it, with a shared token, and it saves what they said. Displays can't each send their own view,
  since they have to agree.
- **Is a sail's limit in true or apparent wind?** It's taken as true wind over the water, which is
  what the tables use. A sail may be flown at exactly its limit.
- **What's the mirror image of wind from dead ahead?** A boat that's head to wind has to be sent off
  on one tack, which can't be its own mirror image. So a wind angle always names a side, as in NMEA's
  VWR sentence: `0S` mirrors to `0P`, and `180S` to `180P`.
- **What if the safe sails that are up won't move the boat, but others would?** The change is judged
  against drifting with the current, by rule 4. If it wouldn't repay its time, the answer is `becalmed`,
  whatever the wind. The alternative is a new word in the protocol.
- **Should the zigzag margin count when sails are compared?** It's only used within a combination.
  So a change to sails that zigzag can pay by less than the margin, as long as it also beats every
  zigzag under the present sails. A change to sails that go straight only has to beat the course
  that would be advised.

## Rules that must always hold
1. I'm never told to fly a damaged sail, or one that's beyond its wind limit.
2. I'm never told to steer into the zone that's too close to the wind to sail.
3. With symmetric tables, mirrored readings get me mirrored angles, in whole degrees.
4. I'm told to change safe sails only if the change repays its time: it gets me to the mark sooner,
   or, where no sails can reach the mark, leaves me further on after an hour.
5. A target speed is one that the tables support, and never more than the boat has been measured at.
6. Once the server has confirmed that a sail is damaged, it stays damaged until the crew say that
   it's repaired, whatever restarts or arrives late.
7. Displays that send the same readings get the same advice.
8. The server never gives advice while its saved damage names a sail that the boat file lacks.

## Other rules
- A table is interpolated linearly, in wind and in angle. Below its first wind, the speed falls to
  nothing in a calm, and above its last it stays level. Sails aren't flown at an angle outside their rows.
- The true wind is rounded to a degree and a hundredth of a knot before anything is judged by it.
  Leeway and heel aren't allowed for.
- A zigzag is sailed under one combination, and begins with the leg that takes the smaller turn.
  Both legs may be on one tack, where the table has a hollow. A tack or a gybe costs no time, beyond
  the margin in `zigzag_gain_percent`.
- A zigzag's `share` is rounded up, so it's 100 if the second leg takes less than 1% of the time.
- Dead downwind may be sailed on either gybe, each by its own table. The present one wins a tie.
- For an unreachable mark, the advised heading is the one that gains the most toward it, or loses the least.
- A change costs the `change_seconds` of each sail that comes down or goes up.
  The sails that are up win a tie, to the whole second, and otherwise the faster ones do.
- Sails that reach the mark always pay against ones that don't, even at a distance of 0.
- Where no sails reach the mark, a change loses all that the new sails would have sailed through
  the water meanwhile.
- Damage to a sail counts at every reef, and so does its repair. That goes by the present boat file.
  If an edit to it leaves one sail on the list under two names, each takes a repair.
- A damage report is always believed, so a late copy can mark a repaired sail as damaged again,
  or be saved after the first copy was told `not_saved`.
- A report counts in the advice only once it's saved. While the disk is failing, displays are
  answered from what was last saved.
- The crew may report hoisting sails that are damaged. The advice is then to change them.
