// Reports that the disk won't take, and the sails that are then unsaved.
import tasks
import server/scenarios { set_disk_fault, start, wait }
import ./helpers {
  ask, ask_at_rest, ask_steady, crew, field, restart_with, sample, sloop, with_hoisted,
  with_reef_linked_after_damage, with_server,
}
import ./situations { broad_reach, change_to_spinnaker, reach, stay_with_genoa }

with scenarios

test "a report that can't be saved isn't confirmed, and displays are still answered" {
  is_full = each(true, false)
  with_server(() => {
    set_disk_fault(if is_full { :full } else { :error })
    problem = if is_full { "not_saved" } else { "maybe_saved" }
    expect crew("DAMAGE", "sail=spinnaker") == "ERROR 1 {problem}\n"
    expect ask(broad_reach).starts_with("OK 1 rev=0 ")
    set_disk_fault(:ok)
    wait(1m)
    expect crew("DAMAGE", "sail=spinnaker") == "OK 1 rev=1 hoisted= damaged=spinnaker\n"
  })
}

test "damage that can't be saved stays out of the advice, until it's saved and repaired" {
  is_full = each(true, false)
  with_hoisted("genoa", () => {
    set_disk_fault(if is_full { :full } else { :error })
    problem = if is_full { "not_saved" } else { "maybe_saved" }
    for reply in [problem, "not_saved"] {
      expect crew("DAMAGE", "sail=spinnaker") == "ERROR 1 {reply}\n"
      expect ask(reach) == "OK 1 rev=1 {stay_with_genoa} unsaved=spinnaker\n"
      expect crew("STATUS") == "OK 1 rev=1 hoisted=genoa damaged= unsaved=spinnaker\n"
    }

    set_disk_fault(:ok)
    wait(1m)
    expect ask(reach) == "OK 1 rev=1 {stay_with_genoa} unsaved=spinnaker\n"
    expect crew("STATUS") == "OK 1 rev=1 hoisted=genoa damaged= unsaved=spinnaker\n"
    expect crew("DAMAGE", "sail=spinnaker") == "OK 1 rev=2 hoisted=genoa damaged=spinnaker\n"
    expect crew("REPAIR", "sail=spinnaker rev=2") == "OK 1 rev=3 hoisted=genoa damaged=\n"
    expect ask(reach) == "OK 1 rev=3 {change_to_spinnaker}\n"
  })
}

test "unsaved damage counts at every reef, and can't be repaired at any" {
  with_hoisted("genoa", () => {
    set_disk_fault(:full)
    for sail in ["spinnaker", "reefed-main", "main", "spinnaker"] {
      expect crew("DAMAGE", "sail={sail}") == "ERROR 1 not_saved\n"
    }

    for fields in ["sail=main rev=1", "sail=reefed-main rev=1", "sail=main rev=0"] {
      expect crew("REPAIR", fields) == "ERROR 1 unsaved_damage\n"
    }

    expect ask("REPAIR 1 token=barley sail=main rev=1") == "ERROR 1 wrong_token\n"
    expect ask(reach)
      == "OK 1 rev=1 twa=120S tws=10.08 twd=000 course=straight steer=244 angle=116S target=3.81 "
        + "made_good=3.37 sails=storm change=needed reason=damaged unsaved=spinnaker,main\n"
    expect ask_at_rest("90S", "0", "set=0 drift=0 brg=0")
      .ends_with(" course=becalmed unsaved=spinnaker,main\n")
  })
}

test "unsaved damage outlasts a repair and a hoist, but not a restart" {
  with_hoisted("genoa", () => {
    set_disk_fault(:full)
    expect crew("DAMAGE", "sail=spinnaker") == "ERROR 1 not_saved\n"
    set_disk_fault(:ok)
    expect ask("REPAIR 7 token=sesame sail=spinnaker rev=1") == "ERROR 7 unsaved_damage\n"
    expect crew("HOIST", "sails=genoa rev=1")
      == "OK 1 rev=2 hoisted=genoa damaged= unsaved=spinnaker\n"
    _ = restart_with(sloop)
    expect ask(reach) == "OK 1 rev=2 {change_to_spinnaker}\n"
  })
}

test "on a failing disk, a hoist or a wrong report of damage counts for nothing" {
  with_hoisted("genoa", () => {
    set_disk_fault(:full)
    expect ask("DAMAGE 1 token=barley sail=spinnaker") == "ERROR 1 wrong_token\n"
    expect crew("DAMAGE", "sail=mizzen") == "ERROR 1 unknown_sail\n"
    expect crew("HOIST", "sails=spinnaker rev=1") == "ERROR 1 not_saved\n"
    expect ask(reach) == "OK 1 rev=1 {change_to_spinnaker}\n"
  })
}

test "a misspelled sail isn't taken for unsaved damage, even once the store refuses every change" {
  with_hoisted("genoa", () => {
    set_disk_fault(:error)
    expect crew("HOIST", "sails=spinnaker rev=1") == "ERROR 1 maybe_saved\n"
    expect crew("DAMAGE", "sail=spinaker") == "ERROR 1 unknown_sail\n"
    expect ask(reach) == "OK 1 rev=1 {change_to_spinnaker}\n"
  })
}

test "a repair has to be saved, and one that isn't doesn't make its sail unsaved" {
  with_hoisted("genoa", () => {
    _ = crew("DAMAGE", "sail=spinnaker")
    set_disk_fault(:full)
    expect crew("REPAIR", "sail=spinnaker rev=2") == "ERROR 1 not_saved\n"
    expect ask(reach) == "OK 1 rev=2 {stay_with_genoa}\n"
    set_disk_fault(:ok)
    expect crew("REPAIR", "sail=spinnaker rev=2") == "OK 1 rev=3 hoisted=genoa damaged=\n"
    expect ask(reach) == "OK 1 rev=3 {change_to_spinnaker}\n"
  })
}

test "a sail that's on the saved list under the name of its reef can be unsaved too" {
  with_reef_linked_after_damage(() => {
    set_disk_fault(:full)
    expect crew("DAMAGE", "sail=main") == "ERROR 1 not_saved\n"
    expect crew("STATUS") == "OK 1 rev=1 hoisted= damaged=reefed-main unsaved=main\n"
    set_disk_fault(:ok)
    expect crew("REPAIR", "sail=reefed-main rev=1") == "ERROR 1 unsaved_damage\n"
    expect crew("DAMAGE", "sail=reefed-main") == "OK 1 rev=2 hoisted= damaged=reefed-main,main\n"
    _ = crew("REPAIR", "sail=reefed-main rev=2")
    expect crew("REPAIR", "sail=reefed-main rev=3") == "OK 1 rev=4 hoisted= damaged=\n"
    expect field(ask(broad_reach), "sails") == "spinnaker"
  })
}

test "a sail that tears again after a repair that may be saved is unsaved, until that's confirmed" {
  with_hoisted("genoa", () => {
    _ = crew("DAMAGE", "sail=spinnaker")
    set_disk_fault(:error)
    expect crew("REPAIR", "sail=spinnaker rev=2") == "ERROR 1 maybe_saved\n"
    expect crew("DAMAGE", "sail=spinnaker") == "ERROR 1 not_saved\n"
    expect crew("STATUS") == "OK 1 rev=2 hoisted=genoa damaged=spinnaker unsaved=spinnaker\n"
    set_disk_fault(:ok)
    expect crew("DAMAGE", "sail=spinnaker") == "OK 1 rev=3 hoisted=genoa damaged=spinnaker\n"
    scenarios.kill()
    _ = start([])
    expect crew("STATUS") == "OK 1 rev=3 hoisted=genoa damaged=spinnaker\n"
  })
}

test "unsaved damage to a sail on the saved list bars its repair, until it's confirmed at any reef" {
  with_hoisted("genoa", () => {
    _ = crew("DAMAGE", "sail=main")
    set_disk_fault(:full)
    expect crew("DAMAGE", "sail=reefed-main") == "ERROR 1 not_saved\n"
    set_disk_fault(:ok)
    expect crew("REPAIR", "sail=main rev=2") == "ERROR 1 unsaved_damage\n"
    expect crew("HOIST", "sails=storm rev=2")
      == "OK 1 rev=3 hoisted=storm damaged=main unsaved=main\n"
    expect crew("DAMAGE", "sail=main") == "OK 1 rev=4 hoisted=storm damaged=main\n"
    expect crew("REPAIR", "sail=main rev=4") == "OK 1 rev=5 hoisted=storm damaged=\n"
  })
}

test "a report that's confirmed after a newer one has failed leaves the sail unsaved" {
  with_hoisted("genoa", () => {
    set_disk_fault(:slow(3s))
    expect crew("DAMAGE", "sail=spinnaker", "bow") == ""
    set_disk_fault(:full)
    expect crew("DAMAGE", "sail=spinnaker") == "ERROR 1 not_saved\n"
    set_disk_fault(:ok)
    wait(10s)
    expect crew("STATUS") == "OK 1 rev=2 hoisted=genoa damaged=spinnaker unsaved=spinnaker\n"
  })
}

test "damage that several of the crew report at once on a failing disk is all listed, once each" {
  fault = each(scenarios.DiskFault.full, scenarios.DiskFault.error)
  sails = ["jib", "spinnaker", "jib", "trysail"]
  with_hoisted("genoa", () => {
    set_disk_fault(fault)
    _ = tasks.map_index(4, at => crew("DAMAGE", "sail={sails[at]}", "crew{at}"))
    expect tasks.map_index(4, i => ask(reach, "display{i}"))
      == List.filled(4, "OK 1 rev=1 {stay_with_genoa} unsaved=jib,spinnaker,trysail\n")
  })
}

test "damage counts in the steady advice, saved or not, and a failing disk doesn't stop the feed" {
  with_hoisted("genoa", () => {
    set_disk_fault(:full)
    expect crew("DAMAGE", "sail=spinnaker") == "ERROR 1 not_saved\n"
    expect crew("FEED", sample(0, "120S", "10", 0)) == "OK 1 t=0 unsaved=spinnaker\n"
    expect ask_steady("brg=0").ends_with(" sails=genoa change=no unsaved=spinnaker")
    set_disk_fault(:ok)
    _ = crew("DAMAGE", "sail=genoa")
    reply = ask("STEADY 1 brg=0")
    expect reply.starts_with("OK 1 rev=2 ")
    expect reply.ends_with(" sails=jib change=needed reason=damaged unsaved=spinnaker\n")
  })
}
