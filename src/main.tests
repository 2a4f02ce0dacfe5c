// These tests run the real main on a simulated network, disk and clock.
import tasks
import server/scenarios {
  checkpoint, remove_file, run_command, send_sigterm, udp_connect_to, wait, write_bytes, write_file,
}

with scenarios

fn with_server(scenario: fn()) {
  scenarios.run(
    main,
    settings: ["--port", "8090", "--base", "base", "--personal", "personal", "--case", "case"],
    files: [
      ("base", `{"KAT":"cat","HROG":"log","HROG/EUBG":"logic","T":"it","-T":"the","TKO":"do"}`),
      ("personal", `{"TKAO":"do","EUT":"it"}`),
      ("case", `{"TKO":"Ms. Doe"}`),
    ],
    scenario,
  )
}

// Returns the reply, which is empty if none comes.
fn ask(request: [u8], client: Str = "client") -> Text {
  udp_connect_to(client, 8090)
  write_bytes(client, request, 1s).bytes().utf8_lossy()
}

test "a reply carries its request's id" {
  with_server(() => {
    expect ask(`{"id":7,"op":"normalize","outline":"RHOG"}`)
      == `{"id":7,"ok":true,"outline":"HROG"}`
    expect ask(`{"op":"normalize","outline":"-ST"}`) == `{"ok":true,"outline":"-TS"}`
  })
}

test "a bad request is refused with the reason" {
  with_server(() => {
    expect ask(`{"op":`).starts_with(`{"ok":false,"error":"bad_request"`)
    expect ask(`{"id":1,"op":"dance"}`).starts_with(`{"id":1,"ok":false,"error":"bad_request"`)
    expect ask(`{"op":"normalize","outline":"S","extra":1}`).contains("bad_request")
    expect ask(`{"op":"normalize","outline":"KAT/-"}`)
      == `{"ok":false,"error":"bad_stroke","message":"can't read the stroke '-': it has no keys"}`
  })
}

test "replies and other protocols' datagrams get no answer" {
  with_server(() => {
    expect ask(ask(`{"op":"dance"}`)) == ""
    expect ask([0, 1, 0, 0, 0x21, 0x12, 0xa4, 0x42]) == ""
  })
}

test "it stops cleanly when it's told to" {
  with_server(() => {
    since = checkpoint()
    send_sigterm()
    expect since.exit_codes() == [0]
  })
}

test "translate says which dictionary each piece came from" {
  with_server(() => {
    expect ask(`{"op":"translate","outline":"KTO/TKAO/-Z"}`)
      == `{"ok":true,"outline":"TKO/TKAO/-Z","text":"Ms. Doe do -Z","complete":false,"pieces":[`
        + `{"outline":"TKO","text":"Ms. Doe","dictionary":"case"},`
        + `{"outline":"TKAO","text":"do","dictionary":"personal"},{"outline":"-Z","text":"-Z"}]}`
  })
}

test "it doesn't start with a missing or broken dictionary" {
  scenarios.run(main, autostart: false, files: [("good", `{}`), ("bad", `{"CAT":"cat"}`)], () => {
    expect run_command("--port 8090 --base good --case missing").exit_code == 2
    result = run_command("--port 8090 --base good --case bad")
    expect result.exit_code == 2
    expect result.stderr.contains(`"bad": in 'CAT', can't read the stroke`)
  })
}

test "a bad file's entry is named at startup" {
  (contents, complaint) = each(
    (`{"T":"a","T":"b"}`, `"case": "T": appears twice`),
    (`{"T":1}`, `"case": "T": must be a string`),
  )
  scenarios.run(main, autostart: false, files: [("base", `{}`), ("case", contents)], () => {
    result = run_command("--port 8090 --base base --case case")
    expect result.exit_code == 2
    expect result.stderr.contains(complaint)
  })
}

test "write offers outlines for a phrase, and leaves out what the case dictionary hides" {
  with_server(() => {
    expect ask(`{"op":"write","text":"do the logic"}`)
      == `{"ok":true,"outlines":["TKAO/-T/HROG/EUBG"]}`
    expect ask(`{"op":"write","text":"dog"}`) == `{"ok":true,"outlines":[]}`
    expect ask(`{"op":"write","text":"do","limit":0}`).contains("bad_request")
    expect ask(`{"op":"write","text":"` + "it ".repeat(199) + `it"}`).contains("T/".repeat(199))
    expect ask(`{"op":"write","text":"` + "it ".repeat(200) + `it"}`).contains("too many words")
  })
}

test "check shows what an entry would swallow, and changes nothing" {
  with_server(() => {
    expect ask(`{"op":"check","outline":"KAT/RHOG","text":"catalog","limit":1}`)
      == `{"ok":true,"outline":"KAT/HROG","capture_count":2,`
        + `"captures":[{"outline":"KAT/HROG","before":"cat log","after":"catalog"}]}`
    expect ask(`{"op":"write","text":"cat log"}`) == `{"ok":true,"outlines":["KAT/HROG"]}`
  })
}

test "check offers another way to write what would be swallowed" {
  with_server(() => {
    expect ask(`{"op":"check","outline":"T","text":"time"}`)
      == `{"ok":true,"outline":"T","capture_count":1,`
        + `"captures":[{"outline":"T","before":"it","after":"time","instead":"EUT"}],`
        + `"replaces":{"text":"it","dictionary":"base"}}`
  })
}

test "check says when a higher dictionary would hide the entry" {
  with_server(() => {
    expect ask(`{"op":"check","outline":"TKO","text":"dough"}`)
      == `{"ok":true,"outline":"TKO","capture_count":0,"captures":[],`
        + `"hidden_by":{"text":"Ms. Doe","dictionary":"case"}}`
    expect ask(`{"op":"check","outline":"TKO","text":"dough","dictionary":"case"}`)
      .contains("replaces")
  })
}

test "a reply that wouldn't fit in a datagram is refused, and never cut short" {
  with_server(() => {
    expect ask(`{"id":1,"op":"translate","outline":"` + "T/".repeat(2000) + `T"}`)
      .starts_with(`{"id":1,"ok":false,"error":"too_large"`)
    expect ask(`{"op":"translate","outline":"` + "x".repeat(65_470) + `"}`).contains("bad_stroke")
  })
}

test "clients that ask at once each get their own reply" {
  with_server(() => {
    replies = simulate(only: [], () => tasks.map_index(3, id => {
      ask(`{"op":"write","text":"cat","id":` + "{id}}", client: "client-{id}")
    }))

    for id, reply in replies {
      expect reply == `{"id":` + "{id}" + `,"ok":true,"outlines":["KAT"]}`
    }
  })
}

test "an edited dictionary takes effect without a restart" {
  with_server(() => {
    wait(5s)
    write_file("case", `{"TKAO":"Mr. Dao"}`)
    wait(3s)
    expect ask(`{"op":"write","text":"do"}`) == `{"ok":true,"outlines":["TKO"]}`
  })
}

test "a broken or missing file leaves the old dictionaries active, until it's mended" {
  with_server(() => {
    wait(5s)
    for broken in [`{"KAT":"Kat",`, `{"KAT":"Kat","CAT":"Cat"}`, ""] {
      write_file("case", broken)
      wait(5s)
      expect ask(`{"op":"translate","outline":"TKO/KAT"}`).contains(`"text":"Ms. Doe cat"`)
    }

    remove_file("case")
    wait(5s)
    expect ask(`{"op":"translate","outline":"TKO/KAT"}`).contains(`"text":"Ms. Doe cat"`)

    write_file("case", `{"KAT":"Kat"}`)
    wait(3s)
    expect ask(`{"op":"translate","outline":"TKO/KAT"}`).contains(`"text":"do Kat"`)
  })
}

test "a bad file's entry is named in the log of a reload" {
  with_server(() => {
    wait(5s)
    since = checkpoint()
    write_file("case", `{"T":"a","T":"b"}`)
    wait(5s)
    expect since.was_logged(`"case": "T": appears twice`)
  })
}
