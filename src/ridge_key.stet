// The key that a ridge's devices share. Gossip ends with a signature by it, so a stranger can't
// change a count, and nor can a packet that was damaged in the air. Replaying signed gossip changes
// nothing, since it's old news.
import settings
import sha256

pub const min_size = 16
const signature_size = 32

pub type RidgeKey { secret: settings.Secret }

// Returns none if it's unset or too short.
pub fn from_env() -> RidgeKey? {
  secret = try settings.secret("RIDGE_KEY")
  if secret.expose().size < min_size { return none }
  RidgeKey { secret }
}

pub fn RidgeKey.signed(self, packet: [u8]) -> List<u8> {
  concat([packet, sha256.hmac(@secret.expose(), packet).to_send()])
}

// Returns the packet without its signature, or none if it wasn't signed with this key.
pub fn RidgeKey.verified(self, packet: [u8]) -> [u8]? {
  from packet

  size = try Size.of(packet.size - signature_size)
  if sha256.verify(@secret.expose(), packet[..size], packet[size..]) {
    packet[..size]
  } else {
    none
  }
}
