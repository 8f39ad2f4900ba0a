import ./rescue_map { RescueMap }

test "a batch is whole blocks, and smaller for a small ring or a slow device" {
  geometry = Geometry { sector: 500, block: 1000 }
  plan = Plan { source: geometry, destination: geometry, ring_size: 4 << 20 }
  expect plan.batch_size() == 262_000
  expect Plan { ..plan, ring_size: 10_000 }.batch_size() == 2000
  expect Plan { ..plan, ring_size: 1 }.batch_size() == 1000
  expect Plan { ..plan, source_speed: Speed { latency: 100us } }.batch_size() == 8000
  expect Plan { ..plan, destination_speed: Speed { bytes_per_second: 1 } }.batch_size() == 1000
}

test "with a map, even a destination with no delay gets a large block in steps" {
  geometry = Geometry { sector: 500, block: 1000 }
  plan = Plan {
    source: Geometry { sector: 1, block: 1 << 30 },
    destination: geometry,
    ring_size: 1,
  }

  job = Job.from_map(RescueMap(1 << 30), false)
  expect plan.write_step(job) == 262_000 and plan.write_step(Job(1 << 30)) is none
  expect Plan { ..plan, destination_speed: Speed { latency: 10ms } }.write_step(job) == 8000
  expect Plan { ..plan, destination_speed: Speed { latency: 1h } }.write_step(job) == 1000
}

test "a slow source is only read by one thread" {
  speed = each(Speed { latency: 1us }, Speed { bytes_per_second: 1 << 40 })
  (source, destination) = (Geometry { sector: 1, block: 3 }, Geometry { sector: 2, block: 4 })
  plan = Plan { source, destination, ring_size: 1 << 30, source_speed: speed }
  expect plan.reading_threads(plan.batches(Job(1 << 30)), 4) == 1
}
