# Sailing target speed lookup

A UDP server that tells a yacht's deck displays her target speed, best steering angle and sail
choice, from her measured performance tables. A display can send its own readings, or share one
steady wind that the instruments feed to the server.

## Running it

    stet build
    CREW_TOKEN=pick-a-long-random-one tmp/main --listen 127.0.0.1:8090 --boat boats/sloop.json

The crew's reports are saved in the folder that `DATA` names, or else in `data`. After the first
run, set `DATA_THERE=1`, so that the server won't start without them. It's meant for the boat's own
network: anyone there may ask for advice, and the token travels in the clear.

From another bash shell:

    $ ask() { (exec 3<>/dev/udp/127.0.0.1/8090; echo "$*" >&3; timeout 1 dd count=1 bs=3k status=none <&3); }
    $ ask HOIST 1 token=pick-a-long-random-one sails=genoa rev=0
    OK 1 rev=1 hoisted=genoa damaged=
    $ ask TARGET 2 awa=28S aws=16 bsp=6.5 hdg=315 set=90 drift=0.5 brg=0
    OK 2 rev=1 twa=45S tws=10.70 twd=000 course=zigzag steer=318 angle=42S target=6.51 share=56 next_steer=042 next_angle=42P next_target=6.51 made_good=4.84 sails=genoa change=no
    $ ask TARGET 3 awa=77S aws=9 bsp=7 hdg=240 set=90 drift=0.5 brg=240 dist=12
    OK 3 rev=1 twa=120S tws=10.08 twd=000 course=straight steer=242 angle=118S target=7.93 made_good=7.49 sails=spinnaker change=pays saves=539
    $ ask TARGET 4 awa=77S aws=9 bsp=7 hdg=240 set=90 drift=0.5 brg=240 dist=12 keep=yes
    OK 4 rev=1 twa=120S tws=10.08 twd=000 course=straight steer=242 angle=118S target=7.16 made_good=6.72 sails=genoa change=no better=spinnaker saves=539
    $ ask DAMAGE 5 token=pick-a-long-random-one sail=spinnaker
    OK 5 rev=2 hoisted=genoa damaged=spinnaker
    $ ask TARGET 6 awa=77S aws=9 bsp=7 hdg=240 set=90 drift=0.5 brg=240 dist=12
    OK 6 rev=2 twa=120S tws=10.08 twd=000 course=straight steer=242 angle=118S target=7.16 made_good=6.72 sails=genoa change=no
    $ ask FEED 7 token=pick-a-long-random-one t=100 awa=77S aws=9 bsp=7 hdg=240 set=90 drift=0.5; ask STEADY 8 brg=240 dist=12
    OK 7 t=100
    OK 8 rev=2 twa=120S tws=10.08 twd=000 gust=10.08 history=0 course=straight steer=242 angle=118S target=7.16 made_good=6.72 sails=genoa change=no

## The protocol

A request is one datagram of at most 512 bytes: `VERB ID name=value …`. The ID is 1 to 16 letters or
digits. The reply is `OK ID name=value …` or `ERROR ID problem`. Any other datagram is ignored. If
no reply comes, ask again. One that has `unsaved` can be longer than an Ethernet frame, if the boat has
dozens of sails with long names, so give it a buffer of 3 KB.

Speeds are in knots, up to 200, and distances in nautical miles, up to 21600, each with at most two
decimals. Bearings are whole degrees from 0 to 360, all true or all magnetic. A wind angle is whole
degrees from the bow and then a side, from `0P` to `180P` or from `0S` to `180S`.

### Asking for advice

| `TARGET` sends | |
|-|-|
| `awa`, `aws` | the angle and speed of the wind that's felt on deck |
| `bsp`, `hdg` | the boat's speed through the water, and her heading |
| `set`, `drift` | where the current flows to, and how fast |
| `brg`, `dist` | the mark's bearing and, optionally, its distance |
| `keep` | optionally, `yes` for the course under the sails that are up (see below), or `no`, which is the same as leaving it out |

| The reply has | |
|-|-|
| `rev` | how many of the crew's reports have been saved |
| `twa`, `tws`, `twd` | the true wind over the water: its angle, speed and direction |
| `course` | `straight`, `zigzag`, or `unreachable` if no safe sails can hold the line to the mark and gain on it. With `becalmed` or `no_safe_sails`, only `unsaved` can follow |
| `steer`, `angle`, `target` | the heading to steer, its true wind angle, and the target speed through the water |
| `share`, `next_steer`, `next_angle`, `next_target` | for a zigzag: the percentage of the time to spend on that heading, and then the other leg |
| `made_good` | the speed over the ground toward the mark |
| `sails` | the combination to fly, which the headings and speeds are for |
| `change` | `no`; `pays`, with the seconds that it `saves` if the present sails also reach the mark; or `needed`, with the `reason` `damaged`, `over_limit`, or `unknown` if nobody has said what's up |
| `better` | with `keep=yes`, the combination that it would pay to change to, and then any `saves` |
| `unsaved` | any sails whose damage counts, but couldn't be saved (see below) |

**With `unreachable`, `made_good` only counts progress along the line to the mark, however far off it
she's carried.** In 3 knots of wind and 3.5 of cross current, it can be 3.15 on a track that's some
50 degrees off.

A straight course dead downwind stays on the side of `twa`, with that gybe's `target`, unless the other
gybe's table is faster there. `made_good` is still that of the exact heading, which may be a fraction of
a degree onto the other gybe.

### Putting off a sail change

With `keep=yes`, `TARGET` and `STEADY` give the course under the combination that the crew last reported
up, with `change=no`. It's `unreachable` if those sails can't reach the mark, even if others could. If
the same request without `keep` would say `change=pays`, then `better` and any `saves` give that advice.
It needs no token, and the server remembers nothing of it.

**Sails that are damaged or over their limit are never kept.** Such a request is answered as if `keep`
were left out. So is one when nobody has said what's up, or when those sails can't move her. A display
should therefore still show `sails` and `change`.

Any value but `yes` or `no` gets `bad_value field=keep`, after any other wrong field and before `no_wind`.

### Sharing a steady wind

| Request | |
|-|-|
| `FEED ID token=… t=…` | a sample from the instruments, with `awa`, `aws`, `bsp`, `hdg`, `set` and `drift` as in `TARGET`. `t` is their clock in whole seconds, from 0 to 9999999999. It's answered with `t` |
| `STEADY ID brg=…` | asks for advice from the samples, with an optional `dist` and `keep` |

The feed is *live* for 10 seconds after the latest sample was accepted, by the server's clock.
Otherwise `STEADY` gets `no_wind`. Samples don't move `rev`. One whose `t` is later than the latest
takes its place. For any other:
- While the feed is live, it's *late* if its `t` is in the gust window, even if that equals the latest.
  It gets `OK`, and its wind counts in `gust` until that `t` leaves the window. It changes nothing else:
  not the mean, `history`, which sample is the latest, or how long the feed stays live.
- Once the feed has lapsed, an earlier `t` is taken for a reset of the instruments: it's accepted, and
  all other samples are forgotten.
- Otherwise it gets `old_sample`, and changes nothing.

The boat file sets a window for the mean and one for gusts. A window of N seconds holds the samples
whose `t` is less than N before the latest. `STEADY` is answered like `TARGET`, from the latest sample's
heading and current, but with this wind:

| The reply has | |
|-|-|
| `twa` | `twd` from the latest heading. Dead ahead or astern, it takes the latest sample's side |
| `tws` | the plain mean of the true wind's speeds in the mean's window, with a half hundredth rounded up |
| `twd` | the direction of those winds averaged as vectors, or the latest one's if that average rounds to 0.00 knots |
| `gust` | the highest true wind in the gust window, counting late samples |
| `history` | the seconds from that window's oldest sample to the latest |

If the feed has lapsed, and more than `mean_seconds` have passed on the server's clock since the latest
sample was accepted, the next one that's accepted starts the mean afresh. Those before it never again
count in `tws` or `twd`. Unless it's a reset, they still count in `gust` and `history`, by their `t`.
**A shorter outage goes by `t` alone,** so if the instruments' clock restarts in one and has passed its
old `t`, the wind from before it is averaged in until that `t` leaves the mean's window.

Tables, angles and savings go by the mean wind, and every sail's limit by `gust`. Headings in the no-go
zone of the latest sample's wind are ruled out too, unless its speed is 0.00. Sails with no heading left
count as unable to move her.

**A restart, or a jump in the instruments' clock, can forget gusts,** and so put a sail back in the
advice early. Samples aren't saved, a jump forward pushes them out of the window, and a jump back is a
reset once the feed has lapsed. A short `history` is the sign of it. There are two more limits:
- **Once the feed has lapsed, a late copy of an earlier sample counts as a reset.** The gusts are
  forgotten, and its old wind is served until the next sample, or for 10 seconds.
- **One `t` far in the future shuts out good samples for 10 seconds.** They get `old_sample`, or
  only count as late if they're in its gust window, and its wind is served until the feed lapses. The
  next one then counts as a reset.

### Reporting on the sails

| Request | |
|-|-|
| `DAMAGE ID token=… sail=…` | a sail is damaged |
| `REPAIR ID token=… sail=… rev=…` | it's fit to fly again |
| `HOIST ID token=… sails=… rev=…` | this combination is now up |
| `STATUS ID token=…` | changes nothing |

Each is answered with `rev`, `hoisted` and `damaged`, once the report is on disk. A repair or a hoist
has to name the latest `rev`, so that a late copy can't undo a newer report.

| Problem | |
|-|-|
| `missing_field`, `repeated_field`, `bad_value` | `field` says which |
| `unknown_field`, `unknown_sail`, `unknown_combination`, `wrong_token` | |
| `stale` | `rev` has moved on, perhaps by your own first try. Look at `STATUS` before you repeat it |
| `not_saved`, `maybe_saved` | the disk failed, so send the report again |
| `unsaved_damage` | a repair of a sail that's unsaved, whatever its `rev`. Report the damage again first |

### If the disk fails

Damage that's answered `not_saved` or `maybe_saved` counts in the advice all the same, at every reef.
The sail is *unsaved*, even if it's also in `damaged`, until the crew report that damage again, at any
reef, and it's confirmed. Meanwhile every `OK` reply ends with `unsaved`, which lists such sails in the
order reported, each by the whole sail's name. `rev` and `damaged` only tell of saved reports.

**A restart forgets unsaved damage,** so report it again after one. A hoist or a repair that isn't
saved counts for nothing. There are two more limits:
- **Damage only counts once it's answered.** A disk that hangs, and doesn't fail, gives no answer, so
  the sail stays in the advice meanwhile.
- **Unsaved damage doesn't make an earlier repair stale,** since it doesn't move `rev`. A delayed repair
  gets `unsaved_damage` while the sail is unsaved, but can still be confirmed after a restart.

## The boat file

boats/sloop.json is a sample, with made-up speeds. The file is read once, at the start.

| Field | |
|-|-|
| `no_go_degrees` | she can't sail at this true wind angle, or any closer |
| `zigzag_gain_percent` | a zigzag has to beat sailing straight by more than this, which is 1 if it's left out |
| `usual_leg_miles` | the distance that's assumed if a display sends none |
| `mean_seconds`, `gust_seconds` | the windows for `STEADY`, which are 60 and 600 if they're left out. Each is a whole number from 1 to 3600, and the mean's may not be the larger |
| `sails` | up to 48. Each has a `name`, a `max_wind`, and the `change_seconds` that are lost in setting it or in taking it down. A reef is listed as a sail, with `reef_of` |
| `combinations` | 1 to 128. Each has a `name`, its `sails` and a `polar`, and a `port_polar` if port tack differs |

A polar has rising true `winds`, and `rows` of rising true wind `angle`, whose `speeds` have one for
each wind. A name is 1 to 24 letters, digits or hyphens.

Damage is saved by name, and the server can't tell a renamed sail from a discarded one. So if `sails`
lacks a name that's on the list of damage, it names each such sail and exits with status 2, leaving the
reports as they are. Put the name back, report the sail repaired, make the edit, and report it damaged
under its new name if it's still torn. A sail needn't be in any combination.

Any other edit is believed, and can put a torn sail back in the advice. If you remove a `reef_of`,
for example, damage that was saved under the whole sail's name no longer covers that reef. Report the
damage again after such an edit.

## What's proved and what's tested

The proofs go by the true wind as it's reported, by whole degrees and seconds, and by sines to four
places. Times to the mark assume that the wind and current hold, that a tack costs nothing, and that a
change costs just its `change_seconds`.

*Safe* sails are neither damaged nor beyond their limit. For `STEADY`, that limit goes by the gust, and
the no-go zone is both the mean wind's and the latest sample's.

Proved of the advice, for any boat, reports, and readings or samples, with `keep` or without:
- The advised sails are always safe, and the answer is `no_safe_sails` just when no combination is.
  Damage counts at every reef that the boat file gives the sail.
- No advised heading, on either leg, is in the no-go zone.
- With symmetric tables, mirrored readings, or mirrored samples and marks, get mirrored angles, and
  the same sails and speeds.
- Steering an advised heading puts the wind at the angle that's given with it.
- Each target is interpolated from the advised sails' table, at that angle, and is never above the
  table's fastest. Within the table's winds, it's between the four measurements around it.
- If any safe sails can move the boat, she's given a course. The one exception is when the safe
  sails that are up can't move her, and no change would beat drifting.
- Under the advised sails, a zigzag is advised just when it beats every straight course by more than
  the margin, and either is the fastest of its kind. `made_good` and `share` are that course's.
- A straight course dead downwind never has her gybe for a target that's no higher.
- A mark is `unreachable` only if no safe sails, on any one or two headings, hold the line to it and
  gain a hundredth of a knot. If the sails that are up are kept, only they count.
- Without `keep`, safe sails are changed just when that gets her to the mark sooner, counting the
  change. Where no sails reach the mark, it has to leave her further on in an hour. `saves` is the time
  saved, no other safe sails do better, and of changes that tie, the fastest is advised.
  - Each combination is judged by the course that would be advised under it. So a change to a straight
    course may be slower than a zigzag under the present sails that's too slight to be advised.
  - A change to a zigzag is the exception: it has to beat every course under the present sails.
- With `keep=yes`, the sails that are up are kept just when they're safe and can move her. `better` is
  shown just when they're kept and a change would pay, and it and `saves` are what would be advised
  without `keep`. An answer with no `better` is the very one that's given without `keep`.
- When she's given a course, a change is `needed` just when no safe sails are known to be up. Its reason
  is true, and `damaged` comes before `over_limit`. A `becalmed` answer gives no such warning.
- `STEADY` never advises a sail whose limit is below the wind of any sample that the server remembers,
  late or not.
- `tws`, `gust` and `history` are as described above, and so is `twa`, given `twd`. No late sample, and
  none from before the mean started afresh, counts in `tws` or `twd`.
- Once the true wind and the mean's direction are known, working out the advice never crashes.

Proved of the server:
- A display gets the advice for what it sent, and for the saved reports and unsaved damage at that time.
  So displays that send the same `TARGET` agree, unless a report is handled between them.
- A well-formed `STEADY` is refused just when the feed isn't live. While it's live, displays that send
  the same `STEADY` agree, unless a sample or a report is handled between them.
- A sample is only confirmed once its wind is remembered. It's old or late just when the rules above say
  so. An old one changes nothing, and a late one only the gusts. While the server runs, a wind is only
  forgotten by leaving the gust window or by a reset. The server remembers at most one sample and one
  late gust, the highest, for each second of that window.
- The mean starts afresh just at a reset, or after an outage that's as long as described above.
- A sail only goes on the saved list of damage by a report that it's damaged. It only comes off by a
  repair of that sail which names the latest `rev`. Only a report changes what's saved, and each change
  takes the next `rev`.
- Nothing is answered unless the boat file had every sail on that list at the start, and no report
  adds a name that the file lacks.
- A report is only confirmed once the store says that it's saved. Confirmed damage is on the list, a
  name that's confirmed as repaired isn't, and a confirmed hoist is what's up.
- Damage that can't be saved makes its sail unsaved, whatever the saved list has. Such a sail counts as
  damaged in the advice, every `OK` reply lists it, and a repair that arrives for it is refused. While the
  server runs, it stays so until a later report of its damage is confirmed.
- No report, sample or `STATUS` is carried out without the crew's token, which is compared by its hash.
  A stranger is refused in the same way whatever the crew's token is. That says nothing of timing.
- The boat has the limits, windows and tables that were read from her file. No two sails or
  combinations share a name, and no sail is a reef of a reef.

Also checked as it runs: the store refuses a change that skips a revision, or clears more than one
repair would.

Only tested:
- The true wind's arithmetic, the direction of the vector average, and the values of the sines.
- That the feed is given the server's own time, and that a valid sample gets through to it.
- Which leg of a zigzag comes first, and which gybe wins a tie for a mark that's unreachable.
- Reading the text of requests and of the boat file, and writing the text of a reply.
- That the crew's token is the one in `CREW_TOKEN`.
- The exit status and the message when a damaged sail is missing from the boat file.
- That a valid boat file is loaded, that a valid report gets through, and that a reply is sent.
- The order of the names in `unsaved`, and how a repair and damage that cross on a failing disk end up.
- That what the store has saved outlasts crashes, power loss and failed writes, and that reports
  which arrive at once take turns. The proofs take the store's word for that, and for a repair
  that it fails to save changing nothing while the server runs.

Check `STATUS` after a restart that follows disk trouble. A repair that was answered `maybe_saved` may
then count after all, and a saved file that was cut short can lose its last reports without warning.

The routes, the crew's reports and the feed are also compared with plain models, in case a claim is wrong.

An answer took 0.3 ms with the sample boat. With 128 combinations that are measured at every degree
and every knot, it took 14 ms, and the server used 140 MB. An hour of samples adds about 0.2 ms to
`STEADY`, and memory stayed level through 400,000 of them.

## The code

| In src/ | |
|-|-|
| main, answer | the socket, and what's done with each datagram |
| request, reply | the protocol's text |
| command | what a request asks for, and the crew's token |
| advice | from readings to advice, with the rules as claims |
| feed, mean_wind, steady | the samples that are kept, their average, and the advice from them |
| wind, polar, course, choice | the true wind, a table's speed, the fastest course and the best sails |
| boat, boat_file, units | the yacht, how she's loaded, and the quantities |
| locker, state | the crew's reports, and how they're saved |
| held | damage that the disk wouldn't take |
| advice_rules, course_rules, choice_rules | what the right answer is, stated apart from the code |
| proofs/ | the rules about mirrored readings and samples, and lemmas |
