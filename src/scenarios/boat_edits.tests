// What becomes of the saved reports when the navigator edits the boat file.
import server/scenarios { start, write_file }
import ./helpers {
  ask, crew, field, restart_with, sloop, with_hoisted, with_reef_linked_after_damage,
}
import ./situations { broad_reach, reach, stay_with_genoa }

with scenarios

test "a torn reef counts for the whole sail, though the boat file only linked them later" {
  with_reef_linked_after_damage(() => { expect field(ask(broad_reach), "sails") == "storm" })
}

test "a repair counts at every reef, though the boat file only linked them after the damage" {
  sail = each("main", "reefed-main")
  with_reef_linked_after_damage(() => {
    expect crew("REPAIR", "sail={sail} rev=1") == "OK 1 rev=2 hoisted= damaged=\n"
    expect field(ask(broad_reach), "sails") == "spinnaker"
  })
}

test "the server won't start if a torn sail has been renamed, and keeps the reports" {
  with_hoisted("genoa", () => {
    _ = crew("DAMAGE", "sail=spinnaker")
    _ = crew("DAMAGE", "sail=jib")
    since = restart_with(sloop.replace(`"spinnaker"`, `"A2"`).replace(`"jib"`, `"J3"`))
    expect since.exit_codes() == [2] and not since.output().contains("listening")
    expect since.was_logged("spinnaker, jib")
    expect since.was_logged(
      "put its name back, report it repaired, make the edit, "
        + "and report it damaged under its new name if it's still torn"
    )

    write_file("boat.json", sloop)
    _ = start([])
    expect crew("STATUS") == "OK 1 rev=3 hoisted=genoa damaged=spinnaker,jib\n"
    expect ask(reach) == "OK 1 rev=3 {stay_with_genoa}\n"
  })
}

// Cuts out the JSON object that has this text, and the comma before it, up to the given ending.
fn without_entry(boat_file: [u8], text: Str, ending: Str) -> List<u8> {
  (before, some(rest)) = boat_file.cut_bytes(text) else panic("the file has that entry")
  (_, some(after)) = rest.cut_bytes(ending) else panic("the entry ends")
  concat([before.cut_last(',').0, after])
}

test "a torn sail can be thrown away, once it's been reported repaired" {
  unused = without_entry(sloop, "\"name\": \"spinnaker\",\n", "\n    }")
  with_hoisted("genoa", () => {
    _ = crew("DAMAGE", "sail=spinnaker")
    expect restart_with(unused).exit_codes().is_empty()
    expect crew("REPAIR", "sail=spinnaker rev=2") == "OK 1 rev=3 hoisted=genoa damaged=\n"
    expect restart_with(without_entry(unused, `"spinnaker"`, "}")).exit_codes().is_empty()
    expect ask(reach) == "OK 1 rev=3 {stay_with_genoa}\n"
  })
}

test "if the combination that's up is renamed, the report stands but the sails count as unknown" {
  with_hoisted("genoa", () => {
    // Only the combination's name ends a line, so the sail keeps its own.
    _ = restart_with(sloop.replace("\"name\": \"genoa\",\n", "\"name\": \"light\",\n"))
    expect crew("STATUS") == "OK 1 rev=1 hoisted=genoa damaged=\n"
    expect ask("TARGET 1 awa=70S aws=10 bsp=0 hdg=290 set=0 drift=0 brg=290 keep=yes")
      == "OK 1 rev=1 twa=70S tws=10.00 twd=000 course=straight steer=290 angle=70S target=7.50 "
        + "made_good=7.50 sails=light change=needed reason=unknown\n"
  })
}
