// The wire format. A request is one JSON object in one datagram, and so is its reply.
import json { Json }
import ./check { Capture, Proposal }
import ./dictionary { Layer }
import ./instead { easiest_instead, reads_like }
import ./stack { Entry, Stack }
import ./stroke { parse_outline, spell, spells_outline }
import ./translate { Translation, translate }
import ./write { offers_for, reads_back }

// The most that UDP carries over IPv4.
pub const max_datagram_size = 65_507

// An error's message may quote the request, so it's cut to this many bytes.
const max_message_size = 500

const max_phrase_words = 200

// Only spaces divide words. `words` would count tabs and line breaks too.
fn word_count(phrase: Str) -> Int { phrase.split(' ').filter(word => not word.is_empty()).size }

type Phrase = Text where word_count(it) <= max_phrase_words, "has too many words"

// How many results a reply may list.
type Limit = Int where 1 <= it <= 500

type Request =
  | normalize(OutlineQuery)
  | translate(OutlineQuery)
  | write(PhraseQuery)
  | check(ProposalQuery)

Request is Json { tag = :member("op") }

data OutlineQuery { id: Int?, outline: Text }
data PhraseQuery { id: Int?, text: Phrase, limit: Limit = 10 }

data ProposalQuery {
  id: Int?,
  outline: Text,
  text: Text,
  dictionary: Layer = :personal,
  limit: Limit = 10,
}

data NormalizeReply is Json { id: Int?, ok: Bool = true, outline: Text }
data WriteReply is Json { id: Int?, ok: Bool = true, outlines: List<Text> }

data TranslateReply is Json {
  id: Int?,
  ok: Bool = true,
  outline: Text,
  text: Text,
  complete: Bool,
  pieces: List<PieceReply>,
}

data CheckReply is Json {
  id: Int?,
  ok: Bool = true,
  outline: Text,
  capture_count: Int,
  captures: List<CaptureReply>,
  replaces: EntryReply?,
  hidden_by: EntryReply?,
}

data PieceReply is Json { outline: Text, text: Text, dictionary: Text? }
data EntryReply is Json { text: Text, dictionary: Layer }

// `instead` is the easiest way that would be left to write the captured words, which reads as they
// did whatever is around it.
data CaptureReply is Json { outline: Text, before: Text, after: Text, instead: Text? }

pub type ErrorCode = bad_request | bad_stroke | too_large | too_costly | internal

// Forgives bad bytes and repeated members, since even a request that's refused has an id.
fn parse_leniently(datagram: [u8]) -> json.Doc {
  options = json.Options { allow_duplicates: true, keep_deeper_raw: true }
  json.parse_with(datagram.utf8_lossy(), options)
}

// Returns false for a reply, and for other protocols' traffic. Two servers that answered each
// other's errors would never stop.
pub fn deserves_reply(datagram: [u8]) -> Bool {
  if not datagram.trim_start().starts_with("\{") { return false }
  message = parse_leniently(datagram) catch _ { return true }
  message.root().get("ok") is none
}

// Whether it asks for a search, which may take seconds. Anything else is a quick lookup or a
// refusal.
pub fn is_search(datagram: [u8]) -> Bool {
  request = json.decode_strict<Request>(datagram) catch _ { return false }
  match request {
    :write(_) | :check(_) => true
    :normalize(_) | :translate(_) => false
  }
}

// The reply has the request's id, if it has one that can be read.
pub fn refusal(datagram: [u8], code: ErrorCode, message: Str) -> Text {
  id = parse_leniently(datagram).at("id").as_int() catch _ { none }
  reply = if id is some(number) { json.object().put("id", number) } else { json.object() }
  reply.put("ok", false)
    .text("error", code.name)
    .text("message", message.first_bytes(max_message_size))
    .finish()
}

fn too_large(datagram: [u8]) -> Text {
  refusal(datagram, :too_large, "the reply wouldn't fit in a datagram, so ask for less")
}

pub fn reply_to(stack: Stack, datagram: [u8]) -> Text {
  // A valid request gets its answer, unless that wouldn't fit.
  claim if json.decode_strict<Request>(datagram) returns asked {
    if answer(stack, asked) returns whole {
      result == if whole.size <= max_datagram_size { whole } else { too_large(datagram) }
    }
  }

  request = json.decode_strict<Request>(datagram) catch e {
    return refusal(datagram, :bad_request, "{e}")
  }

  reply = answer(stack, request) catch e { return refusal(datagram, :bad_stroke, e.message()) }
  if reply.size <= max_datagram_size { reply } else { too_large(datagram) }
}

fn answer(stack: Stack, request: Request) -> Text {
  // What's claimed of each reply below is true of its JSON.
  claim match request {
    :normalize(query) => if answer_normalize(query) returns reply {
      succeeds and json.spells(result, reply)
    }
    :translate(query) => if answer_translate(stack, query) returns reply {
      succeeds and json.spells(result, reply)
    }
    :write(query) => succeeds and json.spells(result, answer_write(stack, query))
    :check(query) => if answer_check(stack, query) returns reply {
      succeeds and json.spells(result, reply)
    }
  }

  match request {
    :normalize(query) => json.encode(answer_normalize(query))
    :translate(query) => json.encode(answer_translate(stack, query))
    :write(query) => json.encode(answer_write(stack, query))
    :check(query) => json.encode(answer_check(stack, query))
  }
}

fn answer_normalize(query: OutlineQuery) -> NormalizeReply {
  claim if parse_outline(query.outline) returns outline {
    succeeds and spells_outline(result.outline, outline)
  }

  NormalizeReply { id: query.id, outline: spell(parse_outline(query.outline)) }
}

fn answer_translate(stack: Stack, query: OutlineQuery) -> TranslateReply {
  claim if parse_outline(query.outline) returns strokes {
    succeeds
      and spells_outline(result.outline, strokes)
      and result.text == translate(stack, strokes).text
      and result.complete == translate(stack, strokes).is_complete
  }

  outline = parse_outline(query.outline)
  translation = translate(stack, outline)
  TranslateReply {
    id: query.id,
    outline: spell(outline),
    text: translation.text,
    complete: translation.is_complete,
    pieces: pieces_of(translation),
  }
}

fn answer_write(stack: Stack, query: PhraseQuery) -> WriteReply {
  claim every written in result.outlines { reads_back(stack, written, query.text) }

  WriteReply { id: query.id, outlines: offers_for(stack, query.text, query.limit) }
}

fn ProposalQuery.proposal(self) -> Proposal {
  Proposal { layer: @dictionary, outline: parse_outline(@outline), text: @text }
}

fn answer_check(stack: Stack, query: ProposalQuery) -> CheckReply {
  claim if query.proposal() returns proposed {
    succeeds
      and result.capture_count == proposed.captures(stack).size
      and result.captures.size == min(result.capture_count, query.limit)
      and every i, shown in result.captures {
        shown.reports(proposed.captures(stack)[i], proposed.added_to(stack))
      }
  }

  claim if query.proposal() returns proposed {
    succeeds
      and proposed.displaces(stack, entry_in(result.replaces))
      and entry_in(result.hidden_by)
        == if proposed.is_hidden(stack) { stack.lookup(proposed.outline) } else { none }
  }

  proposal = query.proposal()
  captures = proposal.captures(stack)
  changed = proposal.added_to(stack)
  standing = proposal.standing(stack)
  CheckReply {
    id: query.id,
    outline: spell(proposal.outline),
    capture_count: captures.size,
    captures: captures.first_items(query.limit).map(capture => capture_reply(changed, capture)),
    replaces: standing.replaces.map(entry => entry_reply(entry)),
    hidden_by: standing.hidden_by.map(entry => entry_reply(entry)),
  }
}

// With the proposed entry in place, `instead` has to read as the captured strokes did.
spec fn CaptureReply.reports(self, capture: Capture, changed: Stack) -> Bool {
  spells_outline(@outline, capture.outline)
    and @before == capture.before.text
    and @after == capture.after.text
    and if @instead is some(written) {
      reads_like(changed, written, capture.before.steps)
    } else {
      true
    }
}

spec fn entry_in(reply: EntryReply?) -> Entry? {
  shown = try reply
  Entry { layer: shown.dictionary, text: shown.text }
}

fn entry_reply(entry: Entry) -> EntryReply {
  EntryReply { text: entry.text, dictionary: entry.layer }
}

fn capture_reply(changed: Stack, capture: Capture) -> CaptureReply {
  CaptureReply {
    outline: spell(capture.outline),
    before: capture.before.text,
    after: capture.after.text,
    instead: easiest_instead(changed, capture.before.steps),
  }
}

fn pieces_of(translation: Translation) -> List<PieceReply> {
  translation.pieces.map(piece => PieceReply {
    outline: spell(piece.outline),
    text: piece.text,
    dictionary: match piece.source {
      :entry(layer) => layer.name
      :number => "number"
      :steno => none
    },
  })
}
