// The lines that cross the socket. A peck is a bird's name, and a request begins with a slash,
// which no name has. Each gets one line in reply.
import json
import ./events { Reason }
import ./lab

pub type Request = hold(Text) | release(Text) | sound_check(Text) | status

pub type Reply =
  | earned           // to a peck
  | held(Text)       // the bird
  | released(Text)   // the bird
  | playing(Text)    // a sound check's song
  | status(Text)     // the table
  | refused(Reason)  // to a peck, or a request that names a bird

pub fn Request.line(self) -> Text {
  match self {
    :hold(bird) => "/hold {bird}"
    :release(bird) => "/release {bird}"
    :sound_check(bird) => "/soundcheck {bird}"
    :status => "/status"
  }
}

// Returns none for a peck.
pub fn parse_request(line: Str) -> Request? {
  claim if lab.is_name(line) { result is none }

  if line.strip_prefix("/hold ") is some(bird) { return :hold(bird) }
  if line.strip_prefix("/release ") is some(bird) { return :release(bird) }
  if line.strip_prefix("/soundcheck ") is some(bird) { return :sound_check(bird) }
  if line == "/status" { :status } else { none }
}

// A song or a table may have newlines, so each is sent as a JSON string.
pub fn Reply.line(self) -> Text {
  match self {
    :earned => "earned"
    :held(bird) => "held {bird}"
    :released(bird) => "released {bird}"
    :playing(song) => "playing {json.encode(song)}"
    :status(text) => json.encode(text)
    :refused(reason) => "refused {reason.name}"
  }
}

// Returns none for a line that this version of the daemon never sends.
pub fn parse_reply(line: Str) -> Reply? {
  match line.cut(' ') {
    ("earned", none) => :earned
    ("held", some(bird)) => :held(bird)
    ("released", some(bird)) => :released(bird)
    ("playing", some(song)) => :playing(try json.try_decode<Text>(song))
    ("refused", some(reason)) => :refused(try Reason.from_name(reason))
    else => :status(try json.try_decode<Text>(line))
  }
}
