// Keeps a value that's seldom needed in about a third of the memory. It's never saved.
import bytes { Anywhere, Bytes }

pub type Packed<T: Bytes<Anywhere>> { encoded: List<u8>, pub readonly original: ProofOnly<T> }
  claim any value: T {
    identical(value, @original) and if bytes.is_lossless<T>() { bytes.spells(@encoded, value) }
  }

pub fn pack<T: Bytes<Anywhere>>(value: T) -> Packed<T> {
  claim identical(result.original, value)

  var encoded = bytes.encode(value)
  encoded.shrink_to_fit()
  Packed { encoded, original: proof_only(value) }
}

pub fn Packed.unpack<T: Bytes<Anywhere>>(self) -> T {
  claim if bytes.is_lossless<T>() { bytes.is_copy(result, @original) }

  bytes.try_decode<T>(@encoded) else panic("what was packed reads back")
}
