// The crew's reports under simulated faults: crashes, disk errors, and lost or repeated datagrams.
import tasks
import server/scenarios { power_loss, set_disk_fault, start, wait }
import ./helpers { ask, crew, field, with_hoisted, with_server }
import ./situations { broad_reach, reach }

with scenarios

const torn_sails: [Str] = ["spinnaker", "genoa"]

fn report_torn_sails() -> List<Text> {
  tasks.map(torn_sails, sail => crew("DAMAGE", "sail={sail}", sail))
}

// Checks that the server takes reports again, and returns its status after a power loss.
fn status_after_recovery() -> Text {
  expect crew("DAMAGE", "sail=trysail").starts_with("OK ")
  power_loss()
  _ = start([])
  status = crew("STATUS")
  expect status.ends_with("trysail\n")
  status
}

// A display asks again if no reply comes.
fn ask_until_answered(request: Str) -> Text {
  loop {
    reply = ask(request)
    if reply != "" { return reply }
  }
}

test "whatever fails, damage that was confirmed stays out of the advice" {
  with_server(() => {
    replies = simulate(() => report_torn_sails())
    (status, advised) = (status_after_recovery(), ask(broad_reach))
    expect advised.contains(" sails=")
    for at, sail in torn_sails {
      if replies[at].starts_with("OK ") {
        expect status.contains(sail) and not advised.contains(sail)
      }
    }
  })
}

// After a failed sync, `simulate` ends by restarting the server, so the display asks before that.
test "whatever fails while the server runs, damage that was answered stays out of the advice" {
  with_server(() => {
    (replies, advised) = simulate(
      except: [:crash, :power_loss],
      () => (report_torn_sails(), ask_until_answered(broad_reach)),
    )
    expect advised.contains(" sails=")
    for at, sail in torn_sails {
      if replies[at] != "" { expect field(advised, "sails") != sail }
    }
  })
}

// The server can't tell a late copy of a datagram from the crew's second try, so that's left out.
test "damage that's answered not_saved isn't on the saved list after a restart" {
  with_server(() => {
    replies = simulate(except: [:late_request], () => report_torn_sails())
    status = status_after_recovery()
    for at, sail in torn_sails {
      if replies[at] == "ERROR 1 not_saved\n" { expect not status.contains(sail) }
    }
  })
}

test "a late copy of a damage report is believed, though the first couldn't be saved" {
  with_server(() => {
    faults = "repeated(datagram, 1), error(Disk.write_at, 1, failed(other))"
    expect simulate(replay: faults, () => report_torn_sails())[0] == "ERROR 1 not_saved\n"
    expect status_after_recovery() == "OK 1 rev=3 hoisted= damaged=genoa,spinnaker,trysail\n"
  })
}

test "whatever fails, a repair that was sent first doesn't clear the damage that crosses it" {
  reports = [("REPAIR", "sail=spinnaker rev=2"), ("DAMAGE", "sail=spinnaker")]
  with_hoisted("genoa", () => {
    _ = crew("DAMAGE", "sail=spinnaker")
    set_disk_fault(:slow(200ms))
    advised = simulate(only: [:error], () => {
      replies = tasks.map_index(2, at => {
        wait(50ms * at)
        crew(reports[at].0, reports[at].1, reports[at].0)
      })

      expect not replies.has("")
      ask(reach)
    })

    expect field(advised, "sails") == "genoa"
  })
}

test "whatever fails, of reports of one sail's damage that overlap, the latest says if it's unsaved" {
  gap = each(50ms, 150ms)
  sails = ["main", "reefed-main", "main"]
  with_hoisted("genoa", () => {
    _ = crew("DAMAGE", "sail=main")
    set_disk_fault(:slow(200ms))
    (replies, status) = simulate(only: [:error], () => {
      answers = tasks.map_index(3, at => {
        wait(gap * at)
        crew("DAMAGE", "sail={sails[at]}", "crew{at}")
      })

      (answers, crew("STATUS"))
    })

    expect not replies.has("")
    expect field(status, "unsaved") == if replies[2].starts_with("OK ") { "" } else { "main" }
  })
}
