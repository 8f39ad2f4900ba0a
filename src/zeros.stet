// Recognizes empty blocks.

const zero_page = [u8(0); 4096]

// Comparing slices is vectorized and stops at the first difference, so a block of data costs almost
// nothing, and an empty one is scanned at the speed of memory.
pub fn is_all_zero(bytes: [u8]) -> Bool {
  claim result == every i in 0..bytes.size { bytes[i] == 0 }

  var at = 0
  while at < bytes.size {
    size = min(zero_page.size, bytes.size - at)
    if bytes[at..at + size] != zero_page[..size] { return false }
    at += size
  }

  true
}

test "one set bit is noticed, wherever it is" {
  size = each(1, 4095, 4096, 4097, 8193)
  var bytes = List.filled(size, u8(0))
  expect is_all_zero(bytes)
  for i in 0..size {
    bytes[i] = 1 << (i % 8)
    expect not is_all_zero(bytes)
    bytes[i] = 0
  }
}
