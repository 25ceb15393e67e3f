// Datagrams that are ignored, wrong fields and wrong tokens.
import server/scenarios { start }
import ./helpers { ask, ask_at_rest, crew, with_hoisted, with_server }
import ./situations { broad_reach, reach }

with scenarios

test "a datagram that isn't a request gets no reply" {
  with_server(() => {
    for text in [
      "TARGET",
      "ERROR 1 unknown_field",
      "OK 1",
      "TARGET a=b",
      "TARGET {"1".repeat(17)}",
    ] {
      expect ask(text) == ""
    }

    expect ask([0xff, 0, 1]) == ""
    expect ask("TARGET 1".pad_end(513)) == ""
    expect ask("TARGET 1".pad_end(512)) == "ERROR 1 missing_field field=awa\n"
  })
}

test "a bad request is told what's wrong" {
  with_server(() => {
    expect ask("TARGET a awa=60S aws=12") == "ERROR a missing_field field=bsp\n"
    expect ask("TARGET b awa=60") == "ERROR b bad_value field=awa\n"
    expect ask("TARGET c awa") == "ERROR c bad_value field=awa\n"
    expect ask("TARGET d aws=1 aws=2") == "ERROR d repeated_field field=aws\n"
    expect ask_at_rest("0S", "9", "set=0 drift=0 brg=0 dist=far")
      == "ERROR 1 bad_value field=dist\n"
    expect ask("TARGET e depth=4") == "ERROR e unknown_field\n"
  })
}

test "a field with no equals sign is reported before any value is read, unless it's keep" {
  with_hoisted("genoa", () => {
    expect ask("TARGET 1 awa=181S dist") == "ERROR 1 bad_value field=dist\n"
    expect ask("TARGET 1 awa=181S dist=") == "ERROR 1 bad_value field=awa\n"
    expect ask("STEADY 1 brg depth=4") == "ERROR 1 bad_value field=brg\n"
    expect ask("STEADY 1 keep depth=4") == "ERROR 1 unknown_field\n"
    expect ask("STEADY 1 keep brg=240 keep=yes") == "ERROR 1 repeated_field field=keep\n"
    expect ask("STATUS 1 token") == "ERROR 1 bad_value field=token\n"
  })
}

// Sends the fields backward with every value wrong, and puts each right once it has been named.
fn expect_named_in_order(opening: Str, good_fields: Str) {
  good = good_fields.words().list()
  names = good.map(word => word.cut('=').0)
  for mended, name in names {
    var request: Text = opening
    for wrong in reverse names[mended..] { request.add(" {wrong}=x") }
    for word in reverse good[..mended] { request.add(" {word}") }
    expect ask(request) == "ERROR 1 bad_value field={name}\n"
  }
}

test "bad values are reported in a fixed order, and not in the order that they're sent" {
  instruments = "awa=77S aws=9 bsp=7 hdg=240 set=90 drift=0.5"
  with_hoisted("genoa", () => {
    expect_named_in_order("FEED 1 token=sesame", "t=100 {instruments}")
    expect_named_in_order("TARGET 1", "{instruments} brg=240 dist=12")
  })
}

test "a wrong keep is reported after any other wrong field, and before the lack of wind" {
  with_hoisted("genoa", () => {
    for wrong in ["keep=maybe", "keep=YES", "keep=", "keep"] {
      expect ask("STEADY 1 brg=240 {wrong}") == "ERROR 1 bad_value field=keep\n"
      expect ask("STEADY 2 {wrong} brg=361") == "ERROR 2 bad_value field=brg\n"
      expect ask("{reach} {wrong}") == "ERROR 1 bad_value field=keep\n"
      expect ask("{broad_reach} {wrong} dist=far") == "ERROR 1 bad_value field=dist\n"
      expect ask("TARGET 1 {wrong}") == "ERROR 1 missing_field field=awa\n"
    }

    expect ask("STEADY 3 brg=240 keep=yes") == "ERROR 3 no_wind\n"
    expect ask("STATUS 4 token=sesame keep=yes") == "ERROR 4 unknown_field\n"
    expect ask("STEADY 5 brg=240 keep=no keep=no") == "ERROR 5 repeated_field field=keep\n"
  })
}

test "a report that's wrong, or lacks the token, changes nothing" {
  with_server(() => {
    for text in [
      "STATUS 1",
      "DAMAGE 1 sail=jib",
      "REPAIR 1 sail=jib rev=0",
      "HOIST 1 sails=jib rev=0",
    ] {
      expect ask(text) == "ERROR 1 missing_field field=token\n"
      expect ask("{text} token=barley") == "ERROR 1 wrong_token\n"
      expect ask("{text} token=") == "ERROR 1 wrong_token\n"
    }

    expect crew("DAMAGE", "sail=mizzen") == "ERROR 1 unknown_sail\n"
    expect crew("DAMAGE", "sail=a,b") == "ERROR 1 bad_value field=sail\n"
    expect crew("HOIST", "sails=main rev=0") == "ERROR 1 unknown_combination\n"
    expect crew("HOIST", "sails=jib rev=-1") == "ERROR 1 bad_value field=rev\n"
    expect crew("STATUS") == "OK 1 rev=0 hoisted= damaged=\n"
  })
}

test "a stranger gets the same replies whatever the token is, however close the guess" {
  token = each("sesame", "sesamo", "a-token-of-another-length")
  with_server(autostart: false, () => {
    _ = start(["CREW_TOKEN={token}"])
    for guess in ["s", "sesam", "sesame1", "Sesame", "esame"] {
      for text in [
        "STATUS 1",
        "DAMAGE 1",
        "DAMAGE 1 sail=mizzen",
        "REPAIR 1 sail=jib rev=9",
        "HOIST 1 sails=jib rev=0",
      ] {
        expect ask("{text} token={guess}") == "ERROR 1 wrong_token\n"
      }
    }

    expect ask("STATUS 1") == "ERROR 1 missing_field field=token\n"
    expect ask("STATUS 1 token=sesame token=sesamo") == "ERROR 1 repeated_field field=token\n"
    expect ask_at_rest("90S", "0", "set=0 drift=0 brg=0")
      == "OK 1 rev=0 twa=0S tws=0.00 twd=000 course=becalmed\n"
  })
}
