// Starting and stopping the server. What it does in between is tested in scenarios/, by subject.
import server/scenarios { checkpoint, send_sigterm, start }
import ./scenarios/helpers { arguments, ask, sloop, sloop_with, with_server }

with scenarios

test "the server stops promptly when it's told to" {
  with_server(() => {
    since = checkpoint()
    send_sigterm()
    expect since.exit_codes() == [0] and checkpoint().at - since.at < 1000
  })
}

test "the server won't start with a boat file that's missing or wrong" {
  file: (Str, [u8]) = each(("other.json", sloop), ("boat.json", sloop[..100]))
  scenarios.run(main, autostart: false, settings: arguments, files: [file], () => {
    since = checkpoint()
    _ = start([])
    expect since.exit_codes() == [2]
  })
}

test "the server won't start with a window that's out of range, or a mean that outlasts the gusts" {
  (fields, complaint) = each(
    (`"mean_seconds": 0`, "mean_seconds"),
    (`"mean_seconds": 1.5`, "mean_seconds"),
    (`"gust_seconds": 3601`, "gust_seconds"),
    (`"gust_seconds": 59`, "mean_seconds (60) may not be more than gust_seconds (59)"),
  )
  with_server(sloop_with(fields), autostart: false, () => {
    since = checkpoint()
    _ = start([])
    expect since.exit_codes() == [2] and since.was_logged(complaint)
  })
}

test "the server won't start with a token that the crew couldn't send" {
  token = each("", "open sesame", "a".repeat(257))
  with_server(autostart: false, () => {
    since = checkpoint()
    _ = start(["CREW_TOKEN={token}"])
    expect since.exit_codes() == [2]
    longest = "a=".repeat(128)
    _ = start(["CREW_TOKEN={longest}"])
    expect ask("DAMAGE 1 token={longest} sail=jib") == "OK 1 rev=1 hoisted= damaged=jib\n"
  })
}
