test "the default ring is larger for slow devices, and has room for four of the larger block" {
  slow = each(Speed { latency: 1ms }, Speed { bytes_per_second: 1 << 20 })
  expect default_ring(512, [Speed {}, Speed {}]) == 1536 << 10
  expect default_ring(512, each([slow, Speed {}], [Speed {}, slow])) == 4 << 20
  expect default_ring(2 << 20, [Speed {}, each(slow, Speed {})]) == 8 << 20
}
