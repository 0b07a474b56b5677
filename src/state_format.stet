// The bytes of the state file. It's one line: a checksum, and then the orders in JSON.
import crc
import json
import ./orders { Orders }

pub fn encode(orders: Orders) -> List<u8> { with_checksum("{json.encode(orders)}\n") }

// Returns none if the file is damaged.
pub fn decode(contents: [u8]) -> Orders? {
  body = try contents.cut(' ').1
  if with_checksum(body) != contents { return none }
  json.try_decode<Orders>(try body.utf8())
}

// Without the checksum, one changed byte could open a closed runway and still be valid JSON.
fn with_checksum(body: [u8]) -> List<u8> { concat(["{crc.crc32c(0, body).hex(8)} ", body]) }
