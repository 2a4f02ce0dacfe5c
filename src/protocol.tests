import ./helpers { stack_of }

test "any text in a request gets a well-formed reply, which gets none itself" (
  outline: Text,
  text: Text,
) {
  stack = stack_of(`{"S":"is","T":"it","S/T":"a"}`)
  request = each(
    json.object().text("op", "translate").put("outline", outline).finish(),
    json.object().text("op", "write").put("text", text).finish(),
    json.object().text("op", "check").put("outline", outline).put("text", text).finish(),
    "\{{text}",
  )
  reply = reply_to(stack, request)
  expect json.parse(reply).at("ok").as_bool() is not none
  expect not deserves_reply(reply)
}
