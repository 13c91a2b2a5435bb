// Tells a picture's format from its first bytes.
import ./netpbm
import ./picture { Picture, Unreadable }

pub fn decode(file: [u8]) -> Picture fails Unreadable {
  if netpbm.is_netpbm(file) { return netpbm.decode(file) }
  fail :unknown_format
}
