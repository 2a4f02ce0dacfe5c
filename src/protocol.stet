// The wire format. A request is one JSON object in one datagram, and so is its reply.
import json { Json }
import ./stroke { parse_outline, spell }

// The most that UDP carries over IPv4.
pub const max_datagram_size = 65_507

type Request = normalize(OutlineQuery)
Request is Json { tag = :member("op") }

data OutlineQuery { id: Int?, outline: Text }

pub type ErrorCode = bad_request | bad_stroke

// Returns false for a reply, and for other protocols' traffic. Two servers that answered each
// other's errors would never stop.
pub fn deserves_reply(datagram: [u8]) -> Bool {
  if not datagram.trim_start().starts_with("\{") { return false }
  message = json.parse(datagram) catch _ { return true }
  message.root().get("ok") is none
}

// Starts a reply, with the request's id if it has one that can be read.
fn begin_reply(datagram: [u8], is_ok: Bool) -> json.Writer {
  id = json.parse(datagram).at("id").as_int() catch _ { none }
  reply = if id is some(number) { json.object().put("id", number) } else { json.object() }
  reply.put("ok", is_ok)
}

pub fn refusal(datagram: [u8], code: ErrorCode, message: Str) -> Text {
  begin_reply(datagram, false).text("error", code.name).text("message", message).finish()
}

pub fn reply_to(datagram: [u8]) -> Text {
  request = json.decode_strict<Request>(datagram) catch e {
    return refusal(datagram, :bad_request, "{e}")
  }

  answer(request, begin_reply(datagram, true)).finish() catch e {
    refusal(datagram, :bad_stroke, e.message())
  }
}

fn answer(request: Request, take reply: json.Writer) -> json.Writer {
  match request {
    :normalize(query) => reply.put("outline", spell(parse_outline(query.outline)))
  }
}
