# Reviews

## 2027-01-08, after `keep`
**No bug found.** All of this was tried on the built server, with the sample boat unless it says otherwise.

- 9,000 random `TARGET`s and `STEADY`s, each with `keep` and without, between hoists, damage and
  repairs, half of them on boats with uneven tables. A separate floating-point model agreed on the wind,
  safety, targets, speed made good and choice of sails. `better` and `saves` always matched.
- README.md's session, calms, sails at their limit, ties between tacks, odd numbers and fields,
  datagrams of 511 to 2,000 bytes, and broken boat files and tokens.
- Bursts of samples, also behind an 11-second stall, and among requests to a boat of 128 combinations
  (13 ms an answer). None was lost or taken out of turn.
- Kills, 30,000 reports and a restart, a second server on the same data, a linked data folder, saved
  files that were cut, corrupted, removed or replaced, and a disk that's full, fails to sync or hangs.

### For the owner to decide
Each of these was seen, and none is plainly wrong. "The reach" is README.md's `TARGET 3`.

These can put a torn sail back in the advice, and weren't written down:
1. **A repair that's answered `maybe_saved` can take effect at the next start.** With the spinnaker on
   the saved list, make the disk fail every sync and truncation. `REPAIR` gets `maybe_saved`. It tears
   again, and `DAMAGE` gets `not_saved`. `STATUS` says `damaged=spinnaker`, and doesn't call it
   `unsaved`, so it looks safe from a restart. After a kill and a restart, `damaged` is empty.
2. **After a kill, a saved file that has been cut short is believed.** Confirm a `HOIST` of the genoa
   and `DAMAGE` to the spinnaker, kill the server, and cut the last report off `state.1` in the data
   folder. It starts, even with `DATA_THERE=1`, and the reach gets `sails=spinnaker`. A cut in mid-report
   is logged, but one between reports isn't. After a clean stop, it refuses to start.
3. **Swapping the data folder for a copy, while the server runs, loses later reports.** They're confirmed,
   but go to the folder that was moved away, so the next start lacks them.

So can these, which README.md gives:

4. While a sync hung for 20 seconds, `DAMAGE` had no answer, and the reach still got the spinnaker.
5. A second tear that's `not_saved` is cleared by a delayed repair of the first. A restart forgets any
   `unsaved` sail.
6. After `DAMAGE` to `reefed-main`, removing its `reef_of` and restarting gets `sails=reefed`.

These can get a sail advised in a wind that's over its limit:

7. **A gust that arrives out of order is dropped, and `history` gives no sign.** With the jib up, feed 20
   knots at `t=100` and `t=102`, and then 30 at `t=101`, which gets `old_sample`. `STEADY` says
   `gust=20.00` and advises the spinnaker, whose limit is 24. That's the rule as README.md gives it.
8. A late copy after a lapse, and a `t` far in the future, each forgot a gust of 30 and brought back the
   spinnaker. The owner has settled both.

These can mislead the helm:

9. **A change can "pay" where a slight zigzag under the present sails is much sooner.** With the jib up,
   `TARGET 1 awa=37S aws=28 bsp=0 hdg=323 set=329 drift=2 brg=323 dist=200` says `sails=reefed
   change=pays saves=11`, making good 8.86. The jib makes good 8.94 by a zigzag that's within the 1%
   margin, which is some 13 minutes sooner. NOTES.md allows it. It was 15 of 114,000 paying changes.
10. **`keep=yes` gives no target for sails that are damaged or over their limit,** which is the open
    question in NOTES.md. With the genoa up in 12 knots, one sample of 18.01 got the spinnaker's target
    and `change=needed`, as it would for the whole gust window. The ticket lists no such exception.
11. `becalmed` has no `change`, so it doesn't warn of sails that are over their limit, as with the genoa
    up, `tws=0.00` and `gust=30.00`. It's also said in 15 knots, if the table for the sails that are up
    is all zeros and the current takes her to the mark before a change would.

## 2027-01-08, a second look
**No bug found.** This went where the review above didn't, on the built server with the sample boat.

- Six of the crew reporting at once, through 120 stops by SIGTERM, SIGINT or a kill, on a disk that was
  sound, slow or failing now and then. With 242,000 reports confirmed, each restart had the damage that
  the answers called for, and no `rev` was given twice or went back.
- A disk that fails and then recovers, one that takes no writes at the start, and writes and syncs that
  hang for 15 to 70 seconds and then succeed or fail.
- 60,000 random `TARGET`s, in up to 7 knots of current, for which leg comes first, `share`, ties between
  gybes, and whether the advised headings hold the line. Taking the advised change never led to another.
- Boat files with exponents, extra decimals, nulls, repeated or misspelled keys and a byte order mark,
  and odd values of `DATA` and `DATA_THERE`. Each was read rightly, or refused with a plain message.
- IPv6, a second server on the same port, callers that hang up, empty datagrams, two requests in one
  datagram, and a stranger's flood.

### For the owner to decide
Each of these was seen, and none is plainly wrong. The numbers go on from the list above.

These can mislead the helm:

12. **Dead downwind, she can be told to gybe for the same heading and target.** With `storm` up,
    `TARGET 1 awa=180S aws=32 bsp=8 hdg=180 set=270 drift=0.05 brg=180` gets `steer=180 angle=180P
    target=8.20`, in 40 knots. With no current it's `steer=180 angle=180S target=8.20`. The exact heading
    is a third of a degree onto port, and commit 342e16c meant that to decide it. But NOTES.md only says
    that the present gybe wins a tie, and on a display this looks like one.
13. **Wind from before an outage is averaged in, if the instruments' clock restarts and has passed its
    old `t`.** Feed 10 knots from the north at `t=5` to `t=40`, wait 70 seconds, and feed `t=45 awa=90S
    aws=16 bsp=0 hdg=90 set=0 drift=0`, which is from the south. `STEADY 1 brg=90` says `twa=90P tws=10.16
    twd=000 history=40`: the wrong tack, and `history` gives no sign. The windows go by `t`, as README.md
    says, so the length of the outage plays no part.
14. **`unreachable` can come with a good `made_good`, on a heading that's swept far off the line.** With
    the genoa up, `TARGET 1 awa=90S aws=3 bsp=0 hdg=270 set=180 drift=3.5 brg=270 dist=10` says `steer=260
    made_good=3.15 sails=spinnaker change=pays`. That heading turns down the current, and her track is
    some 50 degrees off the mark. NOTES.md only counts the gain along the line.
15. Rounding speeds to a hundredth makes zigzags of a few degrees on a plain reach. With
    `zigzag_gain_percent` at 0 and the genoa kept in 10 knots, 21 of the 95 angles from 45 to 139 got one,
    such as `steer=220 next_steer=223`. At the usual 1, it took a wind of a knot or less, or a strong current.

These can lose a gust, or leave the displays with nothing:

16. **Instruments that send more than once a second lose every sample but each second's first.** With the
    jib up, feed 20 knots at `t=100`, 30 at `t=100`, and 20 at `t=101`. The 30 gets `old_sample`, and
    `STEADY` says `gust=20.00` and advises the spinnaker. It's the rule behind 7, with nothing out of order.
17. **A disk write that hangs stops every answer,** where a sync that hangs (4) only holds up reports.
    While one `DAMAGE`'s write hung for 45 seconds, a `TARGET` waited for all of it, and was then advised
    the spinnaker that had been reported torn, just before the report was confirmed.
18. A stranger's flood crowds out the crew. At about 18,000 `TARGET`s a second, only 13 of 40 samples were
    confirmed within 0.3 seconds. The server answered as usual once it stopped.
