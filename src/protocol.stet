// The messages. Each datagram is one JSON object, and each request gets one reply.
import json { Json }
import ./limits { Limits }

pub const max_request_size = 1024

pub type Command = limits

pub data Request { command: Command }
pub Request is Json { command as "type" }

pub type Refusal = malformed

// A reply has no "type", so it's never taken for a request.
pub data Reply is Json { error: Refusal? = none, detail: Text? = none, limits: Limits? = none }

// Returns none for a datagram that isn't meant as a request. Those get no reply, or two servers
// could answer each other's errors forever.
pub fn answer(datagram: [u8], handle: fn(Request) -> Reply) -> Text? {
  document = json.parse(datagram) catch _ { return none }
  if document.at("type").as_text() is none { return none }

  request = json.decode_strict<Request>(datagram) catch e {
    return json.encode(Reply { error: :malformed, detail: "{e}" })
  }

  json.encode(handle(request))
}
