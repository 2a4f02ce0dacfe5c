// The wire format. A request is one JSON object in one datagram, and so is its reply.
import json { Json }
import ./check { Capture, Proposal }
import ./dictionary { Layer }
import ./stack { Entry, Stack }
import ./stroke { parse_outline, spell }
import ./suggest { suggest }
import ./translate { Translation, translate }

// The most that UDP carries over IPv4.
pub const max_datagram_size = 65_507

// An error's message may quote the request, so it's cut to this many bytes.
const max_message_size = 500

const max_phrase_words = 200

type Phrase = Text where it.count(" ") < max_phrase_words, "has too many words"

// How many results a reply may list.
type Limit = Int where 1 <= it <= 500

type Request =
  | normalize(OutlineQuery)
  | translate(OutlineQuery)
  | write(PhraseQuery)
  | check(ProposalQuery)

Request is Json { tag = :member("op") }

data OutlineQuery { id: Int?, outline: Text }
data PhraseQuery { id: Int?, text: Phrase, limit: Limit = 10 }

data ProposalQuery {
  id: Int?,
  outline: Text,
  text: Text,
  dictionary: Layer = :personal,
  limit: Limit = 10,
}

data PieceReply is Json { outline: Text, text: Text, dictionary: Layer? }
data EntryReply is Json { text: Text, dictionary: Layer }

// `instead` is the easiest way that would be left to write the captured words.
data CaptureReply is Json { outline: Text, before: Text, after: Text, instead: Text? }

pub type ErrorCode = bad_request | bad_stroke | too_large | too_costly | internal

// Returns false for a reply, and for other protocols' traffic. Two servers that answered each
// other's errors would never stop.
pub fn deserves_reply(datagram: [u8]) -> Bool {
  if not datagram.trim_start().starts_with("\{") { return false }
  message = json.parse(datagram) catch _ { return true }
  message.root().get("ok") is none
}

// Starts a reply, with the request's id if it has one that can be read.
fn begin_reply(datagram: [u8], is_ok: Bool) -> json.Writer {
  id = json.parse(datagram).at("id").as_int() catch _ { none }
  reply = if id is some(number) { json.object().put("id", number) } else { json.object() }
  reply.put("ok", is_ok)
}

pub fn refusal(datagram: [u8], code: ErrorCode, message: Str) -> Text {
  begin_reply(datagram, false)
    .text("error", code.name)
    .text("message", message.first_bytes(max_message_size))
    .finish()
}

pub fn reply_to(stack: Stack, datagram: [u8]) -> Text {
  request = json.decode_strict<Request>(datagram) catch e {
    return refusal(datagram, :bad_request, "{e}")
  }

  reply = answer(stack, request, begin_reply(datagram, true)).finish() catch e {
    return refusal(datagram, :bad_stroke, e.message())
  }

  if reply.size <= max_datagram_size { return reply }
  refusal(datagram, :too_large, "the reply wouldn't fit in a datagram, so ask for less")
}

fn answer(stack: Stack, request: Request, take reply: json.Writer) -> json.Writer {
  match request {
    :normalize(query) => reply.put("outline", spell(parse_outline(query.outline)))
    :translate(query) => answer_translate(stack, query, reply)
    :write(query) => answer_write(stack, query, reply)
    :check(query) => answer_check(stack, query, reply)
  }
}

fn answer_translate(stack: Stack, query: OutlineQuery, take reply: json.Writer) -> json.Writer {
  outline = parse_outline(query.outline)
  translation = translate(stack, outline)
  reply
    .put("outline", spell(outline))
    .put("text", translation.text)
    .put("complete", translation.is_complete)
    .put("pieces", pieces_of(translation))
}

fn answer_write(stack: Stack, query: PhraseQuery, take reply: json.Writer) -> json.Writer {
  reply.put("outlines", suggest(stack, query.text, query.limit).map(outline => spell(outline)))
}

fn answer_check(stack: Stack, query: ProposalQuery, take reply: json.Writer) -> json.Writer {
  proposal = Proposal {
    layer: query.dictionary,
    outline: parse_outline(query.outline),
    text: query.text,
  }

  captures = proposal.captures(stack)
  changed = proposal.added_to(stack)
  report = reply
    .put("outline", spell(proposal.outline))
    .put("capture_count", captures.size)
    .put(
      "captures",
      captures.first_items(query.limit).map(capture => capture_reply(changed, capture)),
    )

  match proposal.standing(stack) {
    :new => report
    :replaces(entry) => report.put("replaces", entry_reply(entry))
    :hidden_by(entry) => report.put("hidden_by", entry_reply(entry))
  }
}

fn entry_reply(entry: Entry) -> EntryReply {
  EntryReply { text: entry.text, dictionary: entry.layer }
}

fn capture_reply(changed: Stack, capture: Capture) -> CaptureReply {
  CaptureReply {
    outline: spell(capture.outline),
    before: capture.before.text,
    after: capture.after.text,
    instead: suggest(changed, capture.before.text, 1).first().map(outline => spell(outline)),
  }
}

fn pieces_of(translation: Translation) -> List<PieceReply> {
  translation.pieces.map(piece => PieceReply {
    outline: spell(piece.outline),
    text: piece.text,
    dictionary: piece.layer,
  })
}
