// A whole number of any size as bytes, highest first, in as few as hold its sign. The library has
// this too, but makes no claims about it.
import big

pub spec fn encoding(number: Int) -> List<u8> {
  if number < 0 { flipped(with_sign(digits(-number - 1))) } else { with_sign(digits(number)) }
}

// The digits in base 256, with no leading zero.
spec fn digits(number: Int) -> List<u8> {
  claim number < 0 or big_endian(result) == number

  if number <= 0 { [] } else { digits(number / 256) + [u8(number % 256)] }
}

spec fn with_sign(bytes: [u8]) -> List<u8> {
  claim result.size > 0 and result[0] < 128

  if bytes.size == 0 or bytes[0] >= 128 { [u8(0)] + bytes } else { bytes }
}

spec fn flipped(bytes: [u8]) -> List<u8> { bytes.map(byte => 255 - byte) }

pub spec fn number_in(bytes: [u8]) -> Int {
  if bytes.size == 0 or bytes[0] < 128 {
    big_endian(bytes)
  } else {
    -big_endian(flipped(bytes)) - 1
  }
}

pub fn encode(number: big.Integer) -> List<u8> {
  claim result == encoding(number.value())

  var bytes = if number.negative {
    number.add_int(1).magnitude.bytes()
  } else {
    number.magnitude.bytes()
  }

  proof digits_are_unique(bytes)
  if bytes.is_empty() or bytes[0] >= 128 { bytes.insert(0, 0) }
  if number.negative { bytes.map(byte => 255 - byte) } else { bytes }
}

pub fn decode(bytes: [u8]) -> big.Integer {
  claim result.value() == number_in(bytes)

  if bytes.is_empty() or bytes[0] < 128 { return big.Nat.from_bytes(bytes).to_integer() }
  big.Nat.from_bytes(bytes.map(byte => 255 - byte)).to_integer().neg().sub_int(1)
}

proof fn digits_are_unique(bytes: [u8]) {
  require bytes.size == 0 or bytes[0] != 0
  claim digits(big_endian(bytes)) == bytes

  if bytes.size > 0 { digits_are_unique(bytes[..bytes.size - 1]) }
}

pub proof fn reads_back(number: Int) {
  claim number_in(encoding(number)) == number

  magnitude = digits(if number < 0 { -number - 1 } else { number })
  big_endian_join([0], magnitude)
  prove flipped(flipped(with_sign(magnitude))) == with_sign(magnitude)
}

test "it's the same as the library's" (number: big.Integer, bytes: List<u8>) {
  expect encode(number) == number.signed_bytes()
  expect decode(bytes) == big.Integer.from_signed_bytes(bytes)
}
