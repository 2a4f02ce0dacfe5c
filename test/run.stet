// Runs the built server on a real socket, with a dictionary of a professional's size and the
// largest requests. It starts in an empty folder, with the program in PROGRAM and a port in PORT.
import exec
import io
import json
import net
import settings
import tasks
import unix

fn main() {
  with_server(case_dictionary: `{}`, socket => {
    expect_lookups_among_many_entries(socket)
    expect_long_captures(socket)
    expect_burst_answered_in_full(socket)
    expect_largest_requests(socket)
    expect_long_numbers(socket)
    expect_lookups_to_pass_slow_searches(socket)

    // This comes last since it rewrites the files, and to show that reloads survive all of that.
    expect_edits_to_take_effect(socket)
  })

  with_server(case_dictionary: dictionary_with_commands(), socket => {
    expect_long_phrase_through_commands(socket)
    expect_long_runs_of_spaces(socket)

    // This comes last so that the server is busy when it's told to stop.
    expect_lookups_during_flood(socket)
  })
}

const word_count = 4096
const entry_count = 250_000

// Spells a different stroke for each number below `word_count`.
fn stroke(number: Int) -> Text {
  var written = ""
  for bit, letter in "TKPWHRFRPBLG".bytes {
    if bit == 6 { written.push('A') }
    if ((number >> bit) & 1) == 1 { written.push(letter) }
  }

  written
}

// Has a word for each stroke, and an entry for many of their pairs.
fn base_dictionary() -> Text {
  var entries = Map<Text, Text>()
  for n in 0..word_count { entries[stroke(n)] = "w{n}" }
  for n in word_count..entry_count {
    entries["{stroke(n / word_count)}/{stroke(n % word_count)}"] = "pair{n}"
  }

  json.encode(entries)
}

// Ways to nearly fill a reply with captured text: how many entries, their word, and how many of it.
const long_texts: List<(Int, Text, Size)> = [
  (1, "a", 30_000),
  (2, "juror", 5000),
  (10, "so", 2000),
  (100, "court", 80),
]

// Has 12 ways to write "common", an absurd number for "many" and "costly", and pages of
// boilerplate. Each outline for "costly" can clash with the word before it, so a search can't rule
// any out.
fn personal_dictionary() -> Text {
  var entries = Map<Text, Text>()
  for n in 0..12 { entries["{stroke(n)}Z"] = "common" }
  for n in 0..word_count {
    entries["#{stroke(n)}Z"] = "many"
    entries["#{stroke(n)}"] = "costly"
    entries["#A/#{stroke(n)}"] = "clash"
  }

  entries["SKWRUR"] = "juror ".repeat(4999) + "juror"
  for shape, (count, word, repeats) in long_texts {
    for n in 0..count {
      entries["S{stroke(shape)}/{stroke(n)}"] = "{word} ".repeat(repeats) + "{n}"
    }
  }

  json.encode(entries)
}

const testimony = "The witness remembered walking toward the intersection, where another driver "
  + "was already waiting. She could not say whether anything unusual happened afterward."

// Has each letter, and each beginning and ending of the testimony's words. Every one of those has
// two outlines, and can clash with the strokes around it.
fn dictionary_with_commands() -> Text {
  var texts = Set<Text>()
  for command in ["^", "-|", ">", "^}\{-|", "^ ^", ".", ","] { texts.add("\{{command}}") }
  for letter in "abcdefghijklmnopqrstuvwxyz".chars {
    texts.extend(["\{&{letter}}", "\{>}\{&{letter}}", "\{-|}\{&{letter}}"])
  }

  for word in testimony.lower_ascii().replace(",", "").replace(".", "").words() {
    texts.add(word)
    for cut in 1..word.size { texts.extend(["\{{word[..cut]}^}", "\{^{word[cut..]}}"]) }
  }

  var entries = Map<Text, Text>()
  count = 2 * texts.size
  for n in 0..count {
    entries["{stroke(n)}D"] = texts.key_at(n / 2)
    for step in 1..=20 {
      entries["{stroke(n)}D/{stroke((n + step * step) % count)}D"] = "clash"
    }
  }

  json.encode(entries)
}

fn server_port() -> net.Port { settings.port("PORT") else panic("PORT isn't set") }

fn connect() -> net.Socket {
  :ok(socket) = Udp.connect("127.0.0.1", server_port()) else panic("no socket")
  socket
}

// Writes all three dictionaries afresh, and runs the checks on a new server. It then has to stop
// without finishing any searches that they left.
fn with_server<E>(case_dictionary: Str, checks: fn(net.Socket) fails E) {
  io.save("base.json", base_dictionary())
  io.save("personal.json", personal_dictionary())
  io.save("case.json", case_dictionary)
  program = Env.get("PROGRAM") else panic("PROGRAM isn't set")
  flags = "--port {server_port()} --base base.json --personal personal.json --case case.json"
  command = exec.any_program(program, flags.words().map(word => Text(word)))
  :started(server) = exec.start(command, exec.Start { output: :pipe, error: :inherit })
    else panic("the server didn't start")
  if Exec.stream(server, :output)?.next() is none { panic("the server didn't start") }

  checks(connect())

  // On Windows, :term is a kill.
  stopped = exec.stop(server, :term, 10s)
  if stopped is not :exited(0) and Process.system() is not :windows {
    panic("the server didn't stop cleanly")
  }
}

fn send(socket: net.Socket, take request: json.Writer) {
  if Udp.write(socket, request.finish()) is not :sent { panic("couldn't send a request") }
}

fn receive(socket: net.Socket) -> Text {
  var bytes = List<u8>()
  outcome = tasks.limit_waits(30s, () => Udp.receive(socket, edit bytes, 65_507))
  if outcome is not :ok(_, _) { panic("no reply") }
  bytes.utf8_lossy()
}

fn expect_reply(socket: net.Socket, take request: json.Writer, part: Str) {
  send(socket, request)
  reply = receive(socket)
  if not reply.contains(part) {
    Log.line("expected {part} in {reply}")
    panic("a wrong reply")
  }
}

fn expect_reply_soon(socket: net.Socket, request: json.Writer, part: Str) {
  for _ in 0..300 {
    send(socket, copy request)
    if receive(socket).contains(part) { return }
    _ = tasks.sleep(100ms)
  }

  panic("the reply never changed")
}

fn translate(outline: Str) -> json.Writer {
  json.object().text("op", "translate").text("outline", outline)
}

fn write(text: Str, limit: Int = 10) -> json.Writer {
  json.object().text("op", "write").text("text", text).put("limit", limit)
}

fn check(outline: Str) -> json.Writer {
  json.object().text("op", "check").text("outline", outline).text("text", "new").put("limit", 500)
}

fn expect_lookups_among_many_entries(socket: net.Socket) {
  expect_reply(socket, translate("TA/A"), `"text":"pair4096"`)
  expect_reply(socket, write("w1 w0"), `"outlines":[]`)
  expect_reply(socket, check("A/TA"), `"capture_count":4097,`)
}

// A proposal that replaces or cuts long texts is warned of, if the reply has room for them.
fn expect_long_captures(socket: net.Socket) {
  expect_reply(socket, check("SKWRUR"), `"capture_count":1,`)
  for shape, (count, _, _) in long_texts {
    expect_reply(socket, check("A/S{stroke(shape)}"), `"capture_count":` + "{count},")
  }
}

fn expect_burst_answered_in_full(socket: net.Socket) {
  for _ in 0..100 {
    send(socket, write("common ".repeat(9) + "common", limit: 1))
  }

  for _ in 0..100 {
    if not receive(socket).contains("AZ/".repeat(9)) { panic("a search in a burst failed") }
  }
}

fn expect_largest_requests(socket: net.Socket) {
  expect_reply(socket, translate("A/".repeat(1000) + "A"), `"complete":true`)
  expect_reply(socket, translate("A/".repeat(32_700) + "A"), "too_large")
  expect_reply(socket, write("common ".repeat(199) + "common"), "AZ/".repeat(199))
  expect_reply(socket, write("many ".repeat(39) + "many", limit: 500), "too_large")
  expect_reply(socket, check("A/".repeat(32_700) + "TA"), "too_costly")
}

fn expect_lookups_to_pass_slow_searches(socket: net.Socket) {
  for count in [1, 9] {
    for _ in 0..count {
      send(socket, write("costly ".repeat(199) + "costly", limit: 500))
    }

    expect_reply(socket, translate("A"), `"text":"w0"`)
    for _ in 0..count {
      if not receive(socket).contains("too_costly") { panic("a slow search wasn't stopped") }
    }
  }
}

// This is the only check that changes a file.
fn expect_edits_to_take_effect(socket: net.Socket) {
  io.save("personal.json", `{"TA/A":"mine",` + personal_dictionary()[1..])
  expect_reply_soon(socket, translate("TA/A"), `"text":"mine"`)
  io.save("case.json", dictionary_with_commands())
  expect_reply_soon(socket, translate("AD"), `"text":""`)
}

fn expect_long_phrase_through_commands(socket: net.Socket) {
  phrase = "{testimony} ".repeat(10).words().list().first_items(200).join(" ")
  send(socket, write(phrase))
  outlines = json.parse(receive(socket)).at("outlines").decode<List<Text>>()
  if outlines.size != 10 { panic("a long phrase didn't get ten outlines") }
  for outline in outlines {
    expect_reply(socket, translate(outline), `"text":"` + phrase + `","complete":true`)
  }
}

// Spaces aren't words, so only the limits on a search and a reply stop a long run of them.
fn expect_long_runs_of_spaces(socket: net.Socket) {
  phrase = "w0" + " ".repeat(500) + "w0"
  send(socket, write(phrase, limit: 1))
  outline = json.parse(receive(socket)).at("outlines").decode<List<Text>>()[0]
  expect_reply(socket, translate(outline), `"text":"` + phrase + `","complete":true`)
  expect_reply(socket, write(" ".repeat(65_400)), `"outlines":[]`)
}

// The personal dictionary has entries for many number strokes with a 5, such as #A and #TA.
fn expect_long_numbers(socket: net.Socket) {
  expect_reply(socket, translate("19/".repeat(999) + "19"), `"text":"` + "19".repeat(1000) + `"`)
  expect_reply(socket, write("25"), `"outlines":[]`)
  expect_reply(socket, write("w0 125 ".repeat(99) + "w0 125"), `["` + "A/#STA/".repeat(99))
  expect_reply(socket, write("1".repeat(21_000), limit: 1), "#S/".repeat(20_999))
  expect_reply(socket, write("1".repeat(65_400), limit: 1), "too_large")
}

fn count_waiting_replies(socket: net.Socket) -> Int {
  var bytes = List<u8>(), count = 0
  while tasks.limit_waits(1ms, () => Udp.receive(socket, edit bytes, 65_507)) is :ok(_, _) {
    count += 1
  }

  count
}

// Sends more slow searches than the server can hold, and has another tool look things up meanwhile.
// Most of them are still waiting when this returns.
fn expect_lookups_during_flood(socket: net.Socket) {
  flooder = connect()
  for _ in 0..150 {
    send(flooder, write("costly ".repeat(199) + "costly", limit: 500))
    expect_reply(socket, translate("A"), `"text":"w0"`)
    send(flooder, check("A/".repeat(2000) + "TA"))
    expect_reply(socket, json.object().text("op", "normalize").text("outline", "OA"), `"AO"`)
  }

  if count_waiting_replies(flooder) > 150 { panic("the lookups waited for most of the searches") }
}
