// The text of the pager's requests and the server's replies, which README.md describes.
import time
import ./farm { Farm, InvalidFarm, Name }

pub const max_request_bytes = 512

// The reply repeats the tag, so that the pager can't mistake a delayed reply for a new one.
pub data Request { tag: Name }

pub fn parse_request(datagram: [u8]) -> Request? {
  ["CHECK", tag] = (try datagram.utf8()).words().list() else return none
  Request { tag: try Name.of(tag) }
}

pub fn verdict_reply(tag: Name, now: Moment, bog: Farm) -> Text {
  var reply = "VERDICT {tag} {time.format(now)}\nLEAVE now\n"
  for bed in bog.beds { reply.add("STOP {bed.name} bears {bed.limit}F\n") }
  reply
}

pub fn error_reply(tag: Name, now: Moment, problem: InvalidFarm) -> Text {
  "ERROR {tag} {time.format(now)}\nLEAVE now\nWHY {problem}\n"
}
