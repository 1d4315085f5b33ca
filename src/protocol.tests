test "a request reads back as it was sent" (request: Request) {
  expect parse_request(request.line()) == request
}

test "a reply reads back as it was sent" (reply: Reply) {
  expect parse_reply(reply.line()) == reply
}

test "a song or a table is sent on one line" (text: Text) {
  expect not each(Reply.playing("{text}\n"), :status("{text}\n")).line().has('\n')
}

test "an unknown line isn't taken for a reply" {
  expect parse_reply(each("", "earned twice", "refused politely", "playing a", "\"a")) is none
}

test "each reply is spelled as keys and older commands expect" {
  expect Reply.earned.line() == "earned" and Reply.refused(:too_soon).line() == "refused too_soon"
  expect Reply.held("red").line() == "held red" and Reply.released("red").line() == "released red"
  expect Reply.playing("a b").line() == `playing "a b"` and Reply.status("a\n").line() == `"a\n"`
}
