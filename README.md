# Sailing target speed lookup

This server tells every display on a racing yacht how fast she should be going, what heading to steer
and which sails to fly. It works from her measured performance tables, so all the displays agree.

It says whether a zigzag beats sailing straight, and whether a sail change would repay its time. It
never advises a sail that's damaged or over its wind limit, or a heading in the *no-go zone*, which is
too close to the wind to sail.

Before you race with it, read its [limits](#limits) and [what's proved](#whats-proved-and-whats-tested).

## Try it

Build the server, and start it with the sample boat. `CREW_TOKEN` is the crew's password.

    stet build
    CREW_TOKEN=pick-a-long-random-one tmp/main --listen 127.0.0.1:8090 --boat boats/sloop.json

In another bash shell, define `ask`, which sends one request over UDP and prints the reply. Tell the
server that the genoa is up, and then ask for a target. The `rev=0` says that this is its first report.

    $ ask() { (exec 3<>/dev/udp/127.0.0.1/8090; echo "$*" >&3; timeout 1 dd count=1 bs=3k status=none <&3); }
    $ ask HOIST 1 token=pick-a-long-random-one sails=genoa rev=0
    OK 1 rev=1 hoisted=genoa damaged=
    $ ask TARGET 2 awa=77S aws=9 bsp=7 hdg=240 set=90 drift=0.5 brg=240 dist=12
    OK 2 rev=1 twa=120S tws=10.08 twd=000 course=straight steer=242 angle=118S target=7.93 made_good=7.49 sails=spinnaker change=pays saves=539

That `TARGET` says that the wind on deck is 9 knots, from 77 degrees to starboard. The boat is making
7 knots on a heading of 240, half a knot of current sets east, and the mark bears 240 at 12 miles.

Here's what the answer means:
- The true wind is 120 degrees to starboard (`twa`), at 10.08 knots (`tws`), from the north (`twd`).
- Sail `straight` for the mark, and `steer` 242 to allow for the current. The wind's `angle` is then 118.
- Under the advised sails, her `target` is 7.93 knots through the water, with 7.49 `made_good` toward the mark.
- A change to the spinnaker `pays`. It `saves` 539 seconds, even counting the time that it takes.

The crew's reports are saved in the folder that the variable `DATA` names, or else in `data`. After the
first run, set `DATA_THERE=1`, so that the server won't start without them.

## The boat file

The boat file describes your yacht in JSON, and is read once, at the start. Copy
[boats/sloop.json](boats/sloop.json), and replace its made-up speeds with your own.

| Field | What it holds |
|-|-|
| `no_go_degrees` | She can't sail at this true wind angle, or any closer. |
| `zigzag_gain_percent` | A zigzag has to beat sailing straight by more than this margin, which is 1 if it's left out. |
| `usual_leg_miles` | The mark is taken to be this far off if a display sends no distance. |
| `mean_seconds`, `gust_seconds` | These are the windows for `STEADY`, and are 60 and 600 if they're left out. Each is a whole number from 1 to 3600, and the mean's may not be the larger. |
| `sails` | There may be up to 48. Each has a `name`, a `max_wind`, and the `change_seconds` that are lost in setting it or in taking it down. A reef is listed as a sail, with the whole sail's name in `reef_of`. A sail needn't be in any combination. |
| `combinations` | There may be 1 to 128 sets of sails that are flown together. Each has a `name`, its `sails` and a `polar`, and a `port_polar` if port tack differs. |

A *polar* is a performance table. It has rising true `winds`, and `rows` of rising true wind `angle`,
whose `speeds` have one for each wind. A name is 1 to 24 letters, digits or hyphens.

Damage is saved by name, and the server can't tell a renamed sail from a discarded one. So if `sails`
lacks a name that's on the list of damage, it names each such sail and exits with status 2, leaving the
reports as they are. Put the name back, report the sail repaired, make the edit, and report it damaged
under its new name if it's still torn.

## The protocol

A request is one UDP datagram of at most 512 bytes: `VERB ID name=value …`. The ID is 1 to 16 letters or
digits. The reply is `OK ID name=value …` or `ERROR ID problem`. Any other datagram is ignored. If no
reply comes, ask again. A display needs a buffer of 3 KB for the longest reply.

Speeds are in knots, up to 200, and distances in nautical miles, up to 21600, each with at most two
decimals. Bearings are whole degrees from 0 to 360, all true or all magnetic. A wind angle is whole
degrees from the bow and then a side, from `0P` to `180P` or from `0S` to `180S`.

Below, *safe* sails are ones that are neither damaged nor over their wind limit.

### Asking for advice

| `TARGET` sends | Meaning |
|-|-|
| `awa`, `aws` | the angle and speed of the wind that's felt on deck |
| `bsp`, `hdg` | the boat's speed through the water, and her heading |
| `set`, `drift` | where the current flows to, and how fast |
| `brg`, `dist` | the mark's bearing and, optionally, its distance |
| `keep` | optionally, `yes` to put off a sail change, or `no`, which is the same as leaving it out |

| The reply has | Meaning |
|-|-|
| `rev` | how many of the crew's reports have been saved |
| `twa`, `tws`, `twd` | the angle, speed and direction of the true wind over the water |
| `course` | `straight`, `zigzag`, `unreachable`, `becalmed` or `no_safe_sails` |
| `steer`, `angle`, `target` | the heading to steer, its true wind angle, and the target speed through the water |
| `share`, `next_steer`, `next_angle`, `next_target` | for a zigzag, the percentage of the time to spend on that heading, and then the other leg |
| `made_good` | the speed over the ground toward the mark |
| `sails` | the combination to fly, which the headings and speeds are for |
| `change` | `no`, `pays` or `needed` |
| `reason` | why a change is `needed`: `damaged`, or else `over_limit`, or `unknown` if no combination in the boat file is known to be up |
| `better` | with `keep=yes`, the combination that it would pay to change to |
| `saves` | the seconds that a change which pays would save, if the present sails also reach the mark |
| `unsaved` | any sails whose damage counts, but [couldn't be saved](#if-the-disk-fails) |

The mark is `unreachable` if no safe sails can hold the line to it and gain a hundredth of a knot.
She's `becalmed` if there are safe sails, but none can move her. She's also `becalmed`, whatever the
wind, if the safe sails that are up can't move her and no change would beat drifting. After `becalmed`
or `no_safe_sails`, only `unsaved` can follow.

A straight course dead downwind stays on the side of `twa`, with that gybe's `target`, unless the other
gybe's table is faster there. `made_good` is still that of the exact heading, which may be a fraction of
a degree onto the other gybe.

### When a change pays

A change costs the `change_seconds` of each sail that comes down or goes up, in any current. It pays if
she still gets to the mark sooner. Where no sails reach the mark, it has to leave her further on after
an hour. Of changes that do equally well, the one to the fastest sails is advised.

Each combination is judged by the course that would be advised under it, and the margin for a zigzag
doesn't apply between combinations. But a change to sails that zigzag also has to beat every zigzag
under the present sails, even one that gains too little to be advised.

### Putting off a sail change

With `keep=yes`, `TARGET` and `STEADY` give the course under the combination that the crew last reported
up, with `change=no`. It's `unreachable` if those sails can't reach the mark, even if others could. If
the same request without `keep` would say `change=pays`, then `better` and any `saves` give that advice.
It needs no token, and the server remembers nothing of it.

**Sails that are damaged or over their limit are never kept.** Such a request is answered as if `keep`
were left out. So is one when it isn't known what's up, or when those sails can't move her. A display
should therefore still show `sails` and `change`.

### Sharing a steady wind

Displays can share one wind from the instruments, in place of sending their own readings.
The instruments send each sample as `FEED ID token=… t=…`, with `awa`, `aws`, `bsp`, `hdg`, `set` and
`drift` as in `TARGET`. `t` is their clock in whole seconds, from 0 to 9999999999, and the reply repeats
it. Samples don't move `rev`.

A display asks with `STEADY ID brg=…`, and may add `dist` and `keep`. The feed is *live* for 10 seconds
after the latest sample was accepted, by the server's clock, and then it has *lapsed*. Unless it's live,
`STEADY` gets `no_wind`.

The boat file sets a window for the mean wind and one for gusts. A window of N seconds holds the samples
whose `t` is less than N before the latest. `STEADY` is answered like `TARGET`, from the latest sample's
heading and current, but with this wind:

| The reply has | Meaning |
|-|-|
| `twa` | the angle of `twd` from the latest heading, on the latest sample's side if it's dead ahead or astern |
| `tws` | the plain mean of the true wind's speeds in the mean's window, with a half hundredth rounded up |
| `twd` | the direction of those winds averaged as vectors, or the latest one's if that average rounds to 0.00 knots |
| `gust` | the highest true wind in the gust window |
| `history` | the seconds from that window's oldest sample to the latest |

Tables, angles and savings go by the mean wind, and every sail's limit goes by `gust`. Headings in the
no-go zone of the latest sample's wind are ruled out too, unless its speed is 0.00. Sails with no
heading left count as unable to move her.

What a sample does depends on its `t`:
- If it's later than the latest sample's, this sample becomes the latest.
- If it isn't, but the feed is live and it's in the gust window, the sample is *late*. It gets `OK`, and
  counts in `gust` until its `t` leaves the window. It changes nothing else: not the mean, `history`,
  which sample is the latest, or how long the feed stays live.
- If it's earlier and the feed has lapsed, the instruments are taken to have been *reset*. The sample is
  accepted, and all the others are forgotten.
- Any other sample gets `old_sample`, and changes nothing.

After a long outage, the next sample that's accepted starts the mean afresh. An outage is long if the
feed has lapsed, and more than `mean_seconds` have passed on the server's clock since the latest sample
was accepted. The samples from before it never again count in `tws` or `twd`. Unless there was a reset,
they still count in `gust` and `history`, by their `t`.

### Reporting on the sails

| Request | What it says |
|-|-|
| `DAMAGE ID token=… sail=…` | This sail is damaged, and so is every reef of it. |
| `REPAIR ID token=… sail=… rev=…` | This sail is fit to fly again. |
| `HOIST ID token=… sails=… rev=…` | This combination is now up. |
| `STATUS ID token=…` | It reports nothing, and only asks how things stand. |

Each is answered with `rev`, `hoisted` and `damaged`, once the report is on disk. A repair or a hoist
has to name the latest `rev`, so that a late copy can't undo a newer report.

### If the disk fails

Damage that's answered `not_saved` or `maybe_saved` counts in the advice all the same, at every reef.
The sail is *unsaved*, even if it's also in `damaged`, until the crew report that damage again, at any
reef, and it's confirmed. Meanwhile every `OK` reply ends with `unsaved`, which lists such sails in the
order reported, each by the whole sail's name.

`rev` and `damaged` only tell of saved reports. A hoist or a repair that isn't saved counts for nothing.

### Errors

| Problem | What went wrong |
|-|-|
| `missing_field`, `repeated_field`, `bad_value` | The reply's `field` says which field is wrong. A `keep` that isn't `yes` or `no` is reported after any other wrong field, and before `no_wind`. |
| `unknown_field`, `unknown_sail`, `unknown_combination` | The verb takes no such field, or the boat file has no such name. |
| `wrong_token` | The token isn't the crew's. |
| `stale` | `rev` has moved on, perhaps by your own first try, and the reply gives it. Look at `STATUS` before you repeat the report. |
| `not_saved`, `maybe_saved` | The disk failed, so send the report again. |
| `unsaved_damage` | The repair is of a sail that's unsaved, so it's refused whatever its `rev`. Report the damage again first. |
| `old_sample` | The sample's `t` isn't new, and it's neither late nor a reset. |
| `no_wind` | The feed isn't live. |

## Limits

### The advice
- **Times to the mark are estimates.** They assume that the wind and current hold, that a tack or a gybe
  costs nothing, and that a sail change costs just its `change_seconds`.
- **With `unreachable`, `made_good` ignores how far off the line she's carried.** In 3 knots of wind and
  3.5 of cross current, it can be 3.15 on a track that's some 50 degrees off the mark.
- **A change to a straight course can pay** though a zigzag that's too slight to be advised would be sooner.
- **A `becalmed` answer doesn't warn of unsafe sails,** since it has no `change`.

### The steady wind
- **A restart, or a jump in the instruments' clock, can forget gusts,** and so put a sail back in the
  advice early. Samples aren't saved, a jump forward pushes them out of the window, and a jump back is a
  reset once the feed has lapsed. A short `history` is the sign of it.
- **Once the feed has lapsed, a late copy of an earlier sample counts as a reset.** The gusts are
  forgotten, and its old wind is served until the next sample, or for 10 seconds.
- **One `t` far in the future shuts out good samples for 10 seconds.** They get `old_sample`, or only
  count as late if they're in its gust window. Its wind is served until the feed lapses, and the next
  sample then counts as a reset.
- **A short outage goes by `t` alone.** If the instruments' clock restarts in one and has passed its old
  `t`, the wind from before it is averaged in until that `t` leaves the mean's window.

### The crew's reports
- **Damage only counts once it's answered.** While the report waits for the disk, the sail stays in the
  advice.
- **A disk write that hangs stops every answer,** and not only the report's.
- **A restart forgets unsaved damage,** so report it again after one.
- **Unsaved damage doesn't make an earlier repair stale,** since it doesn't move `rev`. A delayed repair
  gets `unsaved_damage` while the sail is unsaved, but can still be confirmed after a restart.
- **Check `STATUS` after a restart that follows disk trouble.** A repair that was answered `maybe_saved`
  may count after all, and a saved file that was cut short can lose its last reports without warning.
- **Swapping the data folder while the server runs loses later reports.** They're confirmed, but go to
  the folder that was moved away, so the next start lacks them.
- **An edit to the boat file can put a damaged sail back in the advice.** If you remove a `reef_of`, for
  example, damage to the whole sail no longer covers that reef. Report the damage again after such an edit.

### The network and the computer
- **The server is meant for the boat's own network.** Anyone there may ask for advice, and the token
  travels in the clear.
- **A flood of requests can crowd out the crew and the instruments.**
- **A reply can be longer than an Ethernet frame,** if dozens of sails with long names are `unsaved`.
- **A larger boat file takes more time and memory.** An answer took up to 1 ms with the sample boat. With
  128 combinations, measured at every degree and knot, it took up to 35 ms, and the server used 140 MB.

## What's proved and what's tested

A rule that's *proved* has been checked by the compiler for every boat file and every request. One
that's *only tested* has been tried on many examples, and could still be wrong on another. The proofs go
by the true wind as the server reports it, by whole degrees and seconds, and by sines to four places.
They can't tell whether your tables or instruments are right.

### Proved of the advice
- The advised sails are always safe, counting damage at every reef and, for `STEADY`, every gust that
  the server remembers. It says `no_safe_sails` just when that's so.
- No advised heading is in a no-go zone, and each puts the wind at the angle that's given with it.
- With the same tables on both tacks, a mirror image gets mirrored angles, and the same sails and speeds.
- Each target is interpolated from the advised sails' table, and is never above its fastest speed.
- She's `becalmed`, or the mark is `unreachable`, only as described above.
- A zigzag is advised just when it beats sailing straight by more than the margin. Either course is the
  fastest of its kind, with the right `made_good` and `share`.
- A straight course dead downwind never has her gybe for a target that's no higher.
- Without `keep`, safe sails are changed just [when a change pays](#when-a-change-pays), to the sails
  that pay best, and `saves` is right. With it, sails are kept and `better` is given just as described above.
- With any course, a change is `needed` just when no safe sails are known to be up. Its `reason` is true.
- `STEADY`'s `tws`, `gust` and `history` are right for the samples, and its `twa` agrees with its `twd`.
- Once the true wind and the mean's direction are known, working out the advice never crashes.

### Proved of the server
- Displays that ask the same thing get the same advice, unless a report or a sample comes between them.
  A well-formed `STEADY` is refused just when the feed isn't live.
- Late samples, old ones, resets and outages are treated as described above. While the server runs, a gust
  that got `OK` is only forgotten when it leaves the window, or at a reset.
- The server remembers at most one sample and one late gust for each second of the gust window.
- Only a report changes what's saved, and each change takes the next `rev`. A sail only goes on the list
  of damage if it's reported damaged, and only comes off by a repair that names the latest `rev`.
- A report is only confirmed once the *store*, which writes to the disk, says that it's saved.
- A sail whose damage can't be saved stays out of the advice, is listed in every `OK` reply, and has
  new repairs refused. That lasts until a later report of its damage is confirmed, or a restart.
- Nothing is answered unless the boat file has every sail that's on the saved list of damage.
- No report, sample or `STATUS` is carried out without the crew's token. The words of a refusal give no
  hint of the token, though nothing is proved of its timing.
- The boat has the limits, windows and tables that were read from her file, with no name repeated among
  her sails or among her combinations, and no reef of a reef.

As it runs, the store also refuses a change that skips a `rev`, or clears more than one repair would.

### Only tested
- The true wind, the mean wind's direction and the sines are worked out correctly.
- The right leg of a zigzag comes first, and the right gybe wins a tie for an unreachable mark.
- The text of requests and of the boat file is read correctly, and replies are written correctly.
- A valid boat file is loaded, a valid report or sample gets through, and a reply is sent.
- The feed is timed by the server's own clock, and the crew's token is the one in `CREW_TOKEN`.
- The message and the exit status are right when the boat file lacks a damaged sail.
- The names in `unsaved` are in order, and a repair doesn't clear damage that crosses it on a failing disk.
- Saved reports outlast crashes, power loss and failed writes, reports that arrive together are saved
  in order, and a repair that isn't saved changes nothing while the server runs. The proofs take the
  store's word for that.

## The code

Check a change with `stet prove --thorough`, and then `stet test --thorough --scripts`.
[NOTES.md](NOTES.md) has the rules that must always hold, and the finer ones that this page leaves out.

| In src/ | What it has |
|-|-|
| main, answer | the socket, and what's done with each datagram |
| request, reply, command | the protocol's text, and who may ask for what |
| reading, wind | what the instruments show, and the true wind |
| feed, recent_wind, mean_wind | the kinds of sample, those that are remembered, and their average |
| target, steady, outlook | each verb's wind, current and mark |
| advice | the advice that both verbs share, with the rules as claims |
| compass | the conversion between bearings and offsets from the wind |
| polar, course, choice | a table's speed, the fastest course and the best sails |
| boat, boat_file, units | the yacht, how she's loaded, and the quantities |
| locker, state, unsaved | the crew's reports, how they're saved, and damage that isn't |
| \*_rules | what the right answer is, stated apart from the code |
| proofs/ | the rules about mirror images, and lemmas |
| scenarios/ | tests of the whole server, with a file for each subject |

The tests compare the courses, the reports and the feed with plain models too, in case a claim is wrong.
test/run.py tries the built server with the largest boat.
