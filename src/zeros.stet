// Recognizes empty blocks.

const stride = 1024

// It stops at the first stride that has data, so a block of data costs almost nothing, and an empty
// one is scanned at the speed of the cache.
pub simd fn is_all_zero(bytes: [u8]) -> Bool {
  claim result == every i in 0..bytes.size { bytes[i] == 0 }

  if bytes.first() is some(first) and first != 0 { return false }
  var at: Size = 0
  while at + stride <= bytes.size {
    var bits: u8 = 0
    for byte in bytes[at..at + stride] { bits |= byte }
    if bits != 0 { return false }
    at += stride
  }

  bytes[at..].all(byte => byte == 0)
}

test "one set bit is noticed, wherever it is" {
  size = each(1, 1023, 1024, 1025, 4095, 4096, 4097, 8193)
  var bytes = List.filled(size, u8(0))
  expect is_all_zero(bytes)
  for i in 0..size {
    bytes[i] = 1 << (i % 8)
    expect not is_all_zero(bytes)
    bytes[i] = 0
  }
}
