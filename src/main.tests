// These tests run the real main on a simulated network, disk and clock.
import json
import tasks
import server/scenarios {
  checkpoint, reload_config, remove_file, run_command, send_sigterm, udp_connect_to, wait,
  write_bytes, write_file,
}
import ./dictionary { Layer }

with scenarios

fn with_server(scenario: fn()) {
  scenarios.run(
    main,
    settings: ["--port", "8090", "--base", "base", "--personal", "personal", "--case", "case"],
    files: [
      ("base", `{"KAT":"cat","HROG":"log","HROG/EUBG":"logic","T":"it","-T":"the","TKO":"do"}`),
      ("personal", `{"TKAO":"do","EUT":"it"}`),
      ("case", `{"TKO":"Ms. Doe"}`),
    ],
    scenario,
  )
}

// Returns the reply, which is empty if none comes.
fn ask(request: [u8], client: Str = "client") -> Text {
  udp_connect_to(client, 8090)
  write_bytes(client, request, 1s).bytes().utf8_lossy()
}

test "a reply carries its request's id" {
  with_server(() => {
    expect ask(`{"id":7,"op":"normalize","outline":"RHOG"}`)
      == `{"id":7,"ok":true,"outline":"HROG"}`
    expect ask(`{"op":"normalize","outline":"-ST"}`) == `{"ok":true,"outline":"-TS"}`
  })
}

test "a bad request is refused with the reason" {
  with_server(() => {
    expect ask(`{"op":`).starts_with(`{"ok":false,"error":"bad_request"`)
    expect ask(`{"id":1,"op":"dance"}`).starts_with(`{"id":1,"ok":false,"error":"bad_request"`)
    expect ask(`{"op":"normalize","outline":"S","extra":1}`).contains("bad_request")
    expect ask(`{"op":"normalize","outline":"KAT/-"}`)
      == `{"ok":false,"error":"bad_stroke","message":"can't read the stroke '-': it has no keys"}`
  })
}

test "replies and other protocols' datagrams get no answer" {
  with_server(() => {
    expect ask(ask(`{"op":"dance"}`)) == ""
    expect ask([0, 1, 0, 0, 0x21, 0x12, 0xa4, 0x42]) == ""
  })
}

test "it stops cleanly when it's told to" {
  with_server(() => {
    since = checkpoint()
    send_sigterm()
    expect since.exit_codes() == [0]
  })
}

test "translate says which dictionary each piece came from" {
  with_server(() => {
    expect ask(`{"op":"translate","outline":"KTO/TKAO/-Z"}`)
      == `{"ok":true,"outline":"TKO/TKAO/-Z","text":"Ms. Doe do -Z","complete":false,"pieces":[`
        + `{"outline":"TKO","text":"Ms. Doe","dictionary":"case"},`
        + `{"outline":"TKAO","text":"do","dictionary":"personal"},{"outline":"-Z","text":"-Z"}]}`
  })
}

test "it doesn't start with a missing or broken dictionary" {
  scenarios.run(main, autostart: false, files: [("good", `{}`), ("bad", `{"CAT":"cat"}`)], () => {
    expect run_command("--port 8090 --base good --case missing").exit_code == 2
    result = run_command("--port 8090 --base good --case bad")
    expect result.exit_code == 2
    expect result.stderr.contains(`"bad": in 'CAT', can't read the stroke`)
  })
}

test "it doesn't start with two files for one dictionary" {
  flag = each("--base", "--personal", "--case")
  scenarios.run(main, autostart: false, files: [("a", `{"TKO":"Ms. Doe"}`), ("b", `{}`)], () => {
    result = run_command("--port 8090 --base a --personal a --case a {flag} b")
    expect result.exit_code == 2
    expect result.stderr.contains(flag)
  })
}

test "a second server can't take the first one's port" {
  with_server(() => {
    result = run_command("--port 8090 --base base")
    expect result.exit_code == 1
    expect result.stderr.contains("already in use")
    expect ask(`{"op":"write","text":"cat"}`) == `{"ok":true,"outlines":["KAT"]}`
  })
}

test "a bad file's entry is named at startup" {
  (contents, complaint) = each(
    (`{"T":"a","T":"b"}`, `"case": "T": appears twice`),
    (`{"T":1}`, `"case": "T": must be a string`),
  )
  scenarios.run(main, autostart: false, files: [("base", `{}`), ("case", contents)], () => {
    result = run_command("--port 8090 --base base --case case")
    expect result.exit_code == 2
    expect result.stderr.contains(complaint)
  })
}

test "write offers outlines for a phrase, and leaves out what the case dictionary hides" {
  with_server(() => {
    expect ask(`{"op":"write","text":"do the logic"}`)
      == `{"ok":true,"outlines":["TKAO/-T/HROG/EUBG"]}`
    expect ask(`{"op":"write","text":"dog"}`) == `{"ok":true,"outlines":[]}`
    expect ask(`{"op":"write","text":"do","limit":0}`).contains("bad_request")
    expect ask(`{"op":"write","text":"` + "it ".repeat(199) + `it"}`).contains("T/".repeat(199))
    expect ask(`{"op":"write","text":"` + "it ".repeat(200) + `it"}`).contains("too many words")
  })
}

test "check shows what an entry would swallow, and changes nothing" {
  with_server(() => {
    expect ask(`{"op":"check","outline":"KAT/RHOG","text":"catalog","limit":1}`)
      == `{"ok":true,"outline":"KAT/HROG","capture_count":2,`
        + `"captures":[{"outline":"KAT/HROG","before":"cat log","after":"catalog"}]}`
    expect ask(`{"op":"write","text":"cat log"}`) == `{"ok":true,"outlines":["KAT/HROG"]}`
  })
}

test "check offers another way to write what would be swallowed" {
  with_server(() => {
    expect ask(`{"op":"check","outline":"T","text":"time"}`)
      == `{"ok":true,"outline":"T","capture_count":1,`
        + `"captures":[{"outline":"T","before":"it","after":"time","instead":"EUT"}],`
        + `"replaces":{"text":"it","dictionary":"base"}}`
  })
}

test "check says when a higher dictionary would hide the entry" {
  with_server(() => {
    expect ask(`{"op":"check","outline":"TKO","text":"dough"}`)
      == `{"ok":true,"outline":"TKO","capture_count":0,"captures":[],`
        + `"hidden_by":{"text":"Ms. Doe","dictionary":"case"}}`
    expect ask(`{"op":"check","outline":"TKO","text":"dough","dictionary":"case"}`)
      .contains("replaces")
  })
}

test "a reply that wouldn't fit in a datagram is refused, and never cut short" {
  with_server(() => {
    expect ask(`{"id":1,"op":"translate","outline":"` + "T/".repeat(2000) + `T"}`)
      .starts_with(`{"id":1,"ok":false,"error":"too_large"`)
    expect ask(`{"op":"translate","outline":"` + "x".repeat(65_470) + `"}`).contains("bad_stroke")
  })
}

test "clients that ask at once each get their own reply" {
  with_server(() => {
    replies = simulate(only: [], () => tasks.map_index(3, id => {
      ask(`{"op":"write","text":"cat","id":` + "{id}}", client: "client-{id}")
    }))

    for id, reply in replies {
      expect reply == `{"id":` + "{id}" + `,"ok":true,"outlines":["KAT"]}`
    }
  })
}

test "an edited dictionary takes effect without a restart" {
  with_server(() => {
    wait(5s)
    write_file("case", `{"TKAO":"Mr. Dao"}`)
    wait(3s)
    expect ask(`{"op":"write","text":"do"}`) == `{"ok":true,"outlines":["TKO"]}`
  })
}

test "a broken or missing file leaves the old dictionaries active, until it's mended" {
  with_server(() => {
    wait(5s)
    for broken in [`{"KAT":"Kat",`, `{"KAT":"Kat","CAT":"Cat"}`, ""] {
      write_file("case", broken)
      wait(5s)
      expect ask(`{"op":"translate","outline":"TKO/KAT"}`).contains(`"text":"Ms. Doe cat"`)
    }

    remove_file("case")
    wait(5s)
    expect ask(`{"op":"translate","outline":"TKO/KAT"}`).contains(`"text":"Ms. Doe cat"`)

    write_file("case", `{"KAT":"Kat"}`)
    wait(3s)
    expect ask(`{"op":"translate","outline":"TKO/KAT"}`).contains(`"text":"do Kat"`)
  })
}

test "a bad file's entry is named in the log of a reload" {
  with_server(() => {
    wait(5s)
    since = checkpoint()
    write_file("case", `{"T":"a","T":"b"}`)
    wait(5s)
    expect since.was_logged(`"case": "T": appears twice`)
  })
}

// Each file gives one stroke a new text, so a translation shows which edits are active.
const edits: List<(Text, Text)> = [
  ("base", `{"-T":"new base"}`),
  ("personal", `{"EUT":"new personal"}`),
  ("case", `{"TKO":"new case"}`),
]

const before_edits = "the it Ms. Doe"
const after_edits = "new base new personal new case"

fn text_from_each_file(client: Str = "client") -> Text {
  json.parse(ask(`{"op":"translate","outline":"-T/EUT/TKO"}`, client)).at("text").text()
}

test "while any file is bad, edits to the others wait too" {
  (bad_file, mended) = edits[each(0..3)]
  is_missing = each(false, true)
  with_server(() => {
    wait(5s)
    if is_missing { remove_file(bad_file) } else { write_file(bad_file, `{"-T":"x","TS":"y"}`) }
    for (file, contents) in edits {
      if file != bad_file { write_file(file, contents) }
    }

    wait(5s)
    expect text_from_each_file() == before_edits

    write_file(bad_file, mended)
    wait(3s)
    expect text_from_each_file() == after_edits
  })
}

test "SIGHUP reloads at once, unless a file is bad" {
  with_server(() => {
    wait(5s)
    reload_config([("case", `{"TKO":1}`)])
    expect text_from_each_file() == before_edits
    reload_config([("case", `{"TKO":"Dr. Doe"}`)])
    expect text_from_each_file() == "the it Dr. Doe"
  })
}

test "clients that ask during a reload see all of it or none" {
  with_server(() => {
    wait(5s)
    (texts, _) = simulate(
      only: [],
      () => tasks.all(
        () => tasks.map_index(3, id => text_from_each_file("client-{id}")),
        () => reload_config(edits.map(((file, contents)) => (file[..], contents.bytes))),
      ),
    )
    expect texts.all(text => text == before_edits or text == after_edits)
    wait(3s)
    expect text_from_each_file() == after_edits
  })
}

// Each dictionary has the strokes of those above it too, so a translation also shows their order.
fn dictionary_saying(layer: Layer, text: Str) -> Text {
  var entries = json.object().text("TKO", text)
  if layer != :case { entries = entries.text("EUT", text) }
  if layer == :base { entries = entries.text("-T", text) }
  entries.finish()
}

data Save { layer: Layer, is_good: Bool, sends_sighup: Bool }
type Saves = List<Save> where it.size <= 6

// The simulated disk has no pipes, but a file under /dev is a device, which also can't be reloaded.
// Whatever is written there later stands for what a second read would get.
test "however the dictionaries were given, good edits take effect and bad ones don't" (
  is_piped: [Bool; 3],
  saves: Saves,
) {
  paths = Layer.all.map(layer => (if is_piped[Int(layer)] { "/dev/" } else { "" }) + layer.name)
  first_contents = Layer.all.map(layer => dictionary_saying(layer, layer.name))
  files = List.filled_by(3, at => (paths[at][..], first_contents[at].bytes))
  settings = ["--port", "8090", "--case", paths[0], "--personal", paths[1], "--base", paths[2]]
  scenarios.run(main, settings: settings, files: files, () => {
    var active = Layer.all.map(layer => Text(layer.name))
    var saved: List<Text?> = active.map(text => text)
    wait(5s)
    for count, save in saves {
      (at, text) = (Int(save.layer), "{save.layer.name}{count}")
      contents = if save.is_good { dictionary_saying(save.layer, text) } else { `{"TKO":` }
      if save.sends_sighup {
        reload_config([(paths[at], contents)])
      } else {
        write_file(paths[at], contents)
        wait(3s)
      }

      if not is_piped[at] {
        saved[at] = if save.is_good { text } else { none }
      }

      if not saved.has(none) { active = saved.filter_map(good => good) }
      expect text_from_each_file() == active.reversed().join(" ")
    }
  })
}
