// The crew's reports on a sound disk, alone and at the same time.
import tasks
import server/scenarios { power_loss, set_disk_fault, start, wait }
import ./helpers { ask, crew, with_hoisted, with_server }
import ./situations { broad_reach }

with scenarios

test "a sail leaves the advice when it's damaged, and returns when it's repaired" {
  with_hoisted("spinnaker", () => {
    expect crew("DAMAGE", "sail=spinnaker") == "OK 1 rev=2 hoisted=spinnaker damaged=spinnaker\n"
    expect ask(broad_reach).ends_with(" sails=genoa change=needed reason=damaged\n")
    expect crew("REPAIR", "sail=spinnaker rev=1") == "ERROR 1 stale rev=2\n"
    expect crew("REPAIR", "sail=spinnaker rev=2") == "OK 1 rev=3 hoisted=spinnaker damaged=\n"
    expect ask(broad_reach).ends_with(" sails=spinnaker change=no\n")
  })
}

test "a report with an unknown name is told so, even if its revision is stale" {
  with_hoisted("genoa", () => {
    expect crew("REPAIR", "sail=mizzen rev=0") == "ERROR 1 unknown_sail\n"
    expect crew("HOIST", "sails=mizzen rev=0") == "ERROR 1 unknown_combination\n"
  })
}

test "a repair of a sail that isn't damaged needs the latest revision, and takes the next" {
  with_hoisted("genoa", () => {
    expect crew("REPAIR", "sail=jib rev=2") == "ERROR 1 stale rev=1\n"
    expect crew("REPAIR", "sail=jib rev=1") == "OK 1 rev=2 hoisted=genoa damaged=\n"
  })
}

test "damage outlasts a power loss" {
  with_server(() => {
    _ = crew("DAMAGE", "sail=spinnaker")
    _ = crew("DAMAGE", "sail=reefed-main")
    power_loss()
    _ = start([])
    expect crew("STATUS") == "OK 1 rev=2 hoisted= damaged=spinnaker,main\n"
    expect ask(broad_reach).contains(" sails=storm ")
  })
}

test "of the crew who report a hoist at once, just one is believed" {
  with_server(() => {
    names = ["genoa", "jib", "spinnaker"]
    replies = tasks.map(names, name => crew("HOIST", "sails={name} rev=0", name))
    expect replies.sorted() == ["ERROR 1 stale rev=1\n", "ERROR 1 stale rev=1\n", crew("STATUS")]
  })
}

test "a repair that crosses with new damage leaves the sail damaged" {
  reports = [("REPAIR", "sail=spinnaker rev=1"), ("DAMAGE", "sail=spinnaker")]
  first = each(0, 1)
  with_server(() => {
    _ = crew("DAMAGE", "sail=spinnaker")
    set_disk_fault(:slow(200ms))  // The second arrives while the first is being saved.
    _ = tasks.map(
      [reports[first], reports[1 - first]],
      ((verb, fields)) => crew(verb, fields, verb),
    )
    expect crew("STATUS").ends_with(" damaged=spinnaker\n")
  })
}

test "displays that ask at once agree, and aren't held up by a report that's being saved" {
  with_server(() => {
    before = ask(broad_reach)
    set_disk_fault(:slow(3s))
    expect crew("DAMAGE", "sail=spinnaker") == ""
    expect tasks.map_index(4, i => ask(broad_reach, "display{i}")) == List.filled(4, before)
    wait(10s)
    after = ask(broad_reach)
    expect after.starts_with("OK 1 rev=1 ") and after.contains(" sails=genoa ")
    expect tasks.map_index(4, i => ask(broad_reach, "display{i}")) == List.filled(4, after)
  })
}

test "a refusal never gives out a revision that a power loss could hand to another report" {
  with_server(() => {
    _ = crew("DAMAGE", "sail=spinnaker")
    set_disk_fault(:slow(3s))
    _ = crew("HOIST", "sails=jib rev=1", "bow")
    expect crew("REPAIR", "sail=spinnaker rev=1") == ""
    expect crew("STATUS", display: "mast") == "OK 1 rev=1 hoisted= damaged=spinnaker\n"
  })
}
