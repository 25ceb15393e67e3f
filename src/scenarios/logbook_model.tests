// Compares the server with a plain logbook of the crew's reports. The logbook shares no code with
// the server, and mustn't.
import server/scenarios { power_loss, set_disk_fault, start }
import ./helpers { ask, crew, field, with_server }
import ./situations { broad_reach }

with scenarios

// Each is also a combination, and they're in order of speed on the broad reach.
type Headsail = spinnaker | genoa | jib

// `echo` is a late copy of an earlier report.
type Event = damage(Headsail) | repair(Headsail) | hoist(Headsail) | echo(u8) | power_cut

// Each event comes with whether the disk is full meanwhile.
type Voyage = List<(Event, Bool)> where it.size <= 20

data Logbook {
  revision: Int = 0,
  up: Headsail? = none,
  damaged: List<Headsail> = [],
  unsaved: List<Headsail> = [],
}

// Returns the reply that's due to a report which was written at revision `seen`.
fn Logbook.enter(edit self, event: Event, seen: Int, is_disk_full: Bool) -> Text {
  if event is :repair(sail) and @unsaved.has(sail) { return "ERROR 1 unsaved_damage\n" }
  if event is not :damage(_) and seen != @revision { return "ERROR 1 stale rev={@revision}\n" }
  if is_disk_full {
    if event is :damage(sail) { @unsaved.push_unique(sail) }
    return "ERROR 1 not_saved\n"
  }

  match event {
    :damage(sail) => {
      @damaged.push_unique(sail)
      @unsaved.retain(other => other != sail)
    }
    :repair(sail) => @damaged.retain(other => other != sail)
    :hoist(sail) => @up = sail
    :echo(_) | :power_cut => panic("that isn't a report")
  }

  @revision += 1
  @status()
}

fn Logbook.status(self) -> Text {
  unsaved: Text = if @unsaved.is_empty() { "" } else { " unsaved={listed(@unsaved)}" }
  "OK 1 rev={@revision} hoisted={@up?.name else ""} damaged={listed(@damaged)}{unsaved}\n"
}

fn listed(sails: [Headsail]) -> Text { sails.map(sail => sail.name).join(",") }

// Over a hundred miles, the fastest sail that's whole always repays its change.
fn Logbook.advice(self) -> Text {
  unfit = @damaged + @unsaved
  best = Headsail.all.first_where(sail => not unfit.has(sail))
  change = match @up {
    none => "needed reason=unknown"
    some(up) if unfit.has(up) => "needed reason=damaged"
    some(up) => if best == up { "no" } else { "pays" }
  }

  " sails={best?.name else "storm"} change={change}"
}

fn send_report(event: Event, seen: Int) -> Text {
  match event {
    :damage(sail) => crew("DAMAGE", "sail={sail.name}")
    :repair(sail) => crew("REPAIR", "sail={sail.name} rev={seen}")
    :hoist(sail) => crew("HOIST", "sails={sail.name} rev={seen}")
    :echo(_) | :power_cut => panic("that isn't a report")
  }
}

test "the advice follows a plain logbook, through late copies, power cuts and a full disk" (
  voyage: Voyage,
) {
  with_server(() => {
    var logbook = Logbook {}, sent = List<(Event, Int)>()
    for (event, is_disk_full) in voyage {
      set_disk_fault(if is_disk_full { :full } else { :ok }, optional: true)
      match event {
        :power_cut => {
          power_loss()
          set_disk_fault(:ok)
          _ = start([])
          logbook.unsaved.clear()
        }
        :echo(which) => if not sent.is_empty() {
          (earlier, seen) = sent[Int(which) % sent.size]
          expect send_report(earlier, seen) == logbook.enter(earlier, seen, is_disk_full)
        }
        :damage(_) | :repair(_) | :hoist(_) => {
          seen = logbook.revision
          sent.push((event, seen))
          expect send_report(event, seen) == logbook.enter(event, seen, is_disk_full)
        }
      }

      reply = ask("{broad_reach} dist=100")
      expect reply.starts_with("OK 1 rev={logbook.revision} ") and reply.contains(logbook.advice())
      expect field(reply, "unsaved") == listed(logbook.unsaved)
      expect crew("STATUS") == logbook.status()
    }
  })
}
