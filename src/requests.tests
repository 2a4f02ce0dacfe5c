// Builds requests as a client would. A caller adds any optional members, such as `limit`.
import json
import ./protocol { reply_to }
import ./stack { Stack }

pub fn translate_request(outline: Str) -> json.Writer {
  json.object().text("op", "translate").text("outline", outline)
}

pub fn write_request(text: Str) -> json.Writer {
  json.object().text("op", "write").text("text", text)
}

pub fn check_request(outline: Str, text: Str) -> json.Writer {
  json.object().text("op", "check").text("outline", outline).text("text", text)
}

pub fn ask(stack: Stack, take request: json.Writer) -> json.Doc {
  json.parse(reply_to(stack, request.finish()))
}
