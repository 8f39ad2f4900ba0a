// Starts a copy's threads, with the ring between them, and makes the report from their results.
import cores
import ./batches { Batches }
import ./device { Destination, Source }
import ./job { Job }
import ./map_file
import ./plan { Plan, are_for }
import ./progress { Progress, Reached }
import ./reading_thread { read_all }
import ./report { Reading, Report, Writing }
import ./rescue_map { RescueMap }
import ./ring { Handoff }
import ./saving_thread { Backlog, Unflushed }
import ./simulated { SimulatedDestination, SimulatedSource }
import ./writing_thread { write_all }

// Carries each thread's part of the report back from it.
locked port Results = Collected { add_reading, set_writing, parts }

type Collected { readings: List<Reading> = [], writing: Writing? = none }

fn Collected.add_reading(edit self, take reading: Reading) {
  claim @readings == old @readings + [reading]

  @readings.push(reading)
}

fn Collected.set_writing(edit self, writing: Writing) { @writing = writing }

fn Collected.parts(self) -> (List<Reading>, Writing?) {
  claim result.0 == @readings

  (@readings, @writing)
}

// Copies the job's wanted bytes from the Source to the Destination, each through the simulated
// device that the plan describes. If any thread fails, the others are canceled.
pub fn run(plan: Plan, job: Job, core_count: Int = 1) -> Report {
  // The ring, both sides and their devices all go by this plan, this job and its batches.
  claim before Plan.new_ring(its_plan, its_batches, _) {
    its_plan == plan and Plan.batches(plan, job) returned its_batches
  }

  claim before read_all(its_plan, its_job, its_batches, _) {
    its_plan == plan and its_job == job and Plan.batches(plan, job) returned its_batches
  }

  claim before write_all(its_plan, its_job, its_batches) {
    its_plan == plan and its_job == job and Plan.batches(plan, job) returned its_batches
  }

  claim before SimulatedSource.new(geometry, speed, bad_spots) {
    geometry == plan.source and speed == plan.source_speed and bad_spots == plan.bad_spots
  }

  claim before SimulatedDestination.new(geometry, speed) {
    geometry == plan.destination and speed == plan.destination_speed
  }

  // An untried byte ends as bad if a thread left it in Results, and otherwise as good. The rest of
  // the map stays as it was, even where a good byte couldn't be reread.
  claim if succeeds {
    result.map.length == job.map.length
      and any Collected.parts(_) returned parts {
        every offset: Int {
          if job.map.is_untried(offset) {
            result.map.bad.has(offset) == any reading in parts.0 { reading.lost.has(offset) }
              and result.map.good.has(offset) != result.map.bad.has(offset)
          } else {
            result.map.bad.has(offset) == job.map.bad.has(offset)
              and result.map.good.has(offset) == job.map.good.has(offset)
          }
        }
      }
  }

  // Such good bytes are listed apart, so every wanted byte that a thread lost is in one of the
  // lists.
  claim if succeeds {
    any Collected.parts(_) returned parts {
      every offset: Int {
        is_lost = job.wanted.has(offset) and any reading in parts.0 { reading.lost.has(offset) }
        result.not_reread.has(offset) == (is_lost and job.map.good.has(offset))
          and if is_lost { result.map.bad.has(offset) != result.not_reread.has(offset) }
      }
    }
  }

  claim if succeeds and job.saves_map { save_finished(result.map) returned _ }

  start = Clock.monotonic()
  batches = plan.batches(job)
  readers = plan.reading_threads(batches, core_count)
  roles = roles_for(plan, job, readers)
  with Handoff = plan.new_ring(batches, readers),
      Backlog = Unflushed(plan.bytes_per_flush),
      Progress = Reached {},
      Results = Collected {} {
    cores.each(roles.size, thread => run_thread(plan, job, batches, roles[thread]))

    (readings, some(writing)) = Results.parts() else panic("both sides have finished")
    reading = Reading.joined(readings)
    map = job.map.with_results(job.wanted, reading.lost)
    if job.saves_map { save_finished(map) }
    Report {
      map,
      not_reread: job.wanted_good.intersection(reading.lost),
      already_good: if job.is_resumed { job.map.good.byte_count() } else { none },
      elapsed: Clock.monotonic() - start,
      reading,
      writing,
    }
  }
}

// A claim of `run` couldn't otherwise tell this save from those of the saving thread.
fn save_finished(map: RescueMap) {
  claim if succeeds { map_file.save(map) returned _ }

  map_file.save(map)
}

// The ring tells the reading threads apart by their numbers.
type Role = reading(number: Int) | writing | saving

// A short copy with no map needs no saving thread, since the writer makes the last sync.
fn roles_for(plan: Plan, job: Job, readers: Size) -> List<Role> {
  claim readers < result.size <= readers + 2 and every thread, role in result {
    match role {
      :reading(number) => number == thread and thread < readers
      :writing => thread == readers
      :saving => thread > readers
    }
  }

  var roles = List<Role>()
  for number in 0..readers { roles.push(:reading(number)) }
  roles.push(:writing)
  if job.saves_map or job.length() > plan.bytes_per_flush { roles.push(:saving) }
  roles
}

fn run_thread(plan: Plan, job: Job, batches: Batches, role: Role) {
  proved require are_for(batches, plan, job)

  // A thread only succeeds if its work did, and it leaves just that work's results.
  claim before Results.add_reading(reading) { read_all returned reading }
  claim before Results.set_writing(writing) { write_all returned writing }
  claim if succeeds {
    (Results.add_reading called) == (role is :reading(_))
      and (Results.set_writing called) == (role is :writing)
      and (saving_thread.run returned _) == (role is :saving)
  }

  match role {
    :reading(number) => {
      with Source = SimulatedSource(plan.source, plan.source_speed, plan.bad_spots) {
        Results.add_reading(read_all(plan, job, batches, number))
      }
    }
    :writing => {
      with Destination = SimulatedDestination(plan.destination, plan.destination_speed) {
        Results.set_writing(write_all(plan, job, batches))
      }
    }
    :saving => saving_thread.run(job, plan.destination)
  }
}
