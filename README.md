# Sailing target speed lookup

A UDP server that tells a yacht's deck displays her target speed, best steering angle and sail
choice, from her measured performance tables.

## Running it

    stet build
    CREW_TOKEN=pick-a-long-random-one tmp/main --listen 127.0.0.1:8090 --boat boats/sloop.json

The crew's reports are saved in the folder that `DATA` names, or else in `data`. After the first
run, set `DATA_THERE=1`, so that the server won't start without them. It's meant for the boat's own
network: anyone there may ask for advice, and the token travels in the clear.

From another bash shell:

    $ ask() { (exec 3<>/dev/udp/127.0.0.1/8090; echo "$*" >&3; timeout 1 dd count=1 bs=2k status=none <&3); }
    $ ask HOIST 1 token=pick-a-long-random-one sails=genoa rev=0
    OK 1 rev=1 hoisted=genoa damaged=
    $ ask TARGET 2 awa=28S aws=16 bsp=6.5 hdg=315 set=90 drift=0.5 brg=0
    OK 2 rev=1 twa=45S tws=10.70 twd=000 course=zigzag steer=318 angle=42S target=6.51 share=56 next_steer=042 next_angle=42P next_target=6.51 made_good=4.84 sails=genoa change=no
    $ ask TARGET 3 awa=77S aws=9 bsp=7 hdg=240 set=90 drift=0.5 brg=240 dist=12
    OK 3 rev=1 twa=120S tws=10.08 twd=000 course=straight steer=242 angle=118S target=7.93 made_good=7.49 sails=spinnaker change=pays saves=539
    $ ask DAMAGE 4 token=pick-a-long-random-one sail=spinnaker
    OK 4 rev=2 hoisted=genoa damaged=spinnaker
    $ ask TARGET 5 awa=77S aws=9 bsp=7 hdg=240 set=90 drift=0.5 brg=240 dist=12
    OK 5 rev=2 twa=120S tws=10.08 twd=000 course=straight steer=242 angle=118S target=7.16 made_good=6.72 sails=genoa change=no

## The protocol

A request is one datagram of at most 512 bytes: `VERB ID name=value …`. The ID is 1 to 16 letters or
digits. The reply is `OK ID name=value …` or `ERROR ID problem`. Any other datagram is ignored. If
no reply comes, ask again.

Speeds are in knots, up to 200, and distances in nautical miles, up to 21600, each with at most two
decimals. Bearings are whole degrees from 0 to 360, all true or all magnetic. A wind angle is whole
degrees from the bow and then a side, from `0P` to `180P` or from `0S` to `180S`.

### Asking for advice

| `TARGET` sends | |
|-|-|
| `awa`, `aws` | the angle and speed of the wind that's felt on deck |
| `bsp`, `hdg` | the boat's speed through the water, and her heading |
| `set`, `drift` | where the current flows to, and how fast |
| `brg`, `dist` | the mark's bearing and, optionally, its distance |

| The reply has | |
|-|-|
| `rev` | how many of the crew's reports the advice takes into account |
| `twa`, `tws`, `twd` | the true wind over the water: its angle, speed and direction |
| `course` | `straight`, `zigzag`, or `unreachable` if no safe sails can hold the line to the mark and gain on it. With `becalmed` or `no_safe_sails`, the reply ends here |
| `steer`, `angle`, `target` | the heading to steer, its true wind angle, and the target speed through the water |
| `share`, `next_steer`, `next_angle`, `next_target` | for a zigzag: the percentage of the time to spend on that heading, and then the other leg |
| `made_good` | the speed over the ground toward the mark |
| `sails` | the combination to fly, which the headings and speeds are for |
| `change` | `no`; `pays`, with the seconds that it `saves` if the present sails also reach the mark; or `needed`, with the `reason` `damaged`, `over_limit`, or `unknown` if nobody has said what's up |

### Reporting on the sails

| Request | |
|-|-|
| `DAMAGE ID token=… sail=…` | a sail is damaged |
| `REPAIR ID token=… sail=… rev=…` | it's fit to fly again |
| `HOIST ID token=… sails=… rev=…` | this combination is now up |
| `STATUS ID token=…` | changes nothing |

Each is answered with `rev`, `hoisted` and `damaged`, once the report is on disk. A repair or a hoist
has to name the latest `rev`, so that a late copy can't undo a newer report.

| Problem | |
|-|-|
| `missing_field`, `repeated_field`, `bad_value` | `field` says which |
| `unknown_field`, `unknown_sail`, `unknown_combination`, `wrong_token` | |
| `stale` | `rev` has moved on, perhaps by your own first try. Look at `STATUS` before you repeat it |
| `not_saved`, `maybe_saved` | the disk failed, so send the report again |

## The boat file

boats/sloop.json is a sample, with made-up speeds. The file is read once, at the start.

| Field | |
|-|-|
| `no_go_degrees` | she can't sail at this true wind angle, or any closer |
| `zigzag_gain_percent` | a zigzag has to beat sailing straight by more than this, which is 1 if it's left out |
| `usual_leg_miles` | the distance that's assumed if a display sends none |
| `sails` | up to 48. Each has a `name`, a `max_wind`, and the `change_seconds` that are lost in setting it or in taking it down. A reef is listed as a sail, with `reef_of` |
| `combinations` | 1 to 128. Each has a `name`, its `sails` and a `polar`, and a `port_polar` if port tack differs |

A polar has rising true `winds`, and `rows` of rising true wind `angle`, whose `speeds` have one for
each wind. A name is 1 to 24 letters, digits or hyphens.

## What's proved and what's tested

Proved, for any boat and any readings that get an answer:
- The advised sails are never damaged or beyond their limit in the reported true wind, and the
  answer is `no_safe_sails` just when that rules out every combination.
- No advised heading, on either leg, is in the no-go zone around the reported wind direction.
- With symmetric tables, mirrored readings get mirrored angles, and the same sails and speeds.
- Each target is read from the advised sails' table at the advised angle, and is never more than
  the fastest speed in that table.
- Safe sails that reach the mark are changed just when other safe sails would save time, counting
  the change. That goes by the server's estimates of those times, which are only tested.
- A report takes a sail off the damaged list only if it's a repair of that sail that names the
  latest revision. No report is recorded unless the token check passed.

Only tested:
- The true wind's arithmetic and the interpolated values.
- That a boat that can sail is given a course, that it leads to the mark, and that it's the fastest,
  which is compared with another method.
- Reading requests and the boat file, comparing the token, handing the saved reports and the
  distance to the choice of sails, and putting the result into a reply.
- That confirmed damage outlasts crashes, power loss and disk faults, and that displays agree.

An answer took 0.3 ms with the sample boat. With 128 combinations that are measured at every degree
and every knot, it took 14 ms, and the server used 140 MB.

## The code

| In src/ | |
|-|-|
| main, answer | the socket, and what's done with each datagram |
| request, reply | the protocol's text |
| advice | from readings to advice, with the spec's three rules as claims |
| wind, polar, course, choice | the true wind, a table's speed, the fastest course and the best sails |
| boat, boat_file, units | the yacht, how she's loaded, and the quantities |
| locker, state | the crew's reports, and how they're saved |
