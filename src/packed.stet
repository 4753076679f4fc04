// Keeps a value that's seldom needed in about a third of the memory. It's never saved.
import bytes { Anywhere, Bytes }

pub type Packed<T> { encoded: List<u8>, pub readonly original: ProofOnly<T> }

pub fn pack<T: Bytes<Anywhere>>(value: T) -> Packed<T> {
  var encoded = bytes.encode(value)
  encoded.shrink_to_fit()
  Packed { encoded, original: proof_only(value) }
}

pub fn Packed.unpack<T: Bytes<Anywhere>>(self) -> T {
  bytes.try_decode<T>(@encoded) else panic("what was packed reads back")
}
