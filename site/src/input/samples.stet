// Made-up counts, from a simulated server that has an eventful week.
import math { tau }
import random
import ../queue/totals { Count, Minute, max_count }
import ../units { minutes_a_day }
import ./counts { Counts }
import ./timeline { Timeline }

// The week begins on Monday 7 December 2026.
const monday = Timeline { first: 20_794 * minutes_a_day, is_dated: true }

// These are in jobs a minute.
const typical_load = 300.0
const capacity = 470.0
const purge_rate = 2500

// From `start`, and for `length` minutes, the load and the capacity are multiplied by these.
type Incident { start: Int, length: Int, load: F64 = 1.0, capacity: F64 = 1.0 }

fn mark_at(day: Int, hour: Int, minute: Int) -> Int { day * minutes_a_day + hour * 60 + minute }

const incidents: List<Incident> = [
  // The workers are stopped for an upgrade.
  Incident { start: mark_at(0, 10, 15), length: 18, capacity: 0.0 },
  // A post is boosted far and wide.
  Incident { start: mark_at(1, 13, 40), length: 130, load: 4.0 },
  // A backup hogs the disk.
  Incident { start: mark_at(3, 2, 0), length: 150, capacity: 0.15 },
  // A still more popular post brings the database to its knees.
  Incident { start: mark_at(4, 17, 20), length: 150, load: 4.2 },
  Incident { start: mark_at(4, 18, 10), length: 110, capacity: 0.3 },
  // Another takes off shortly before the counts end.
  Incident { start: mark_at(6, 21, 30), length: 200, load: 3.0 },
]

// Late on Friday, the admin throws away the deliveries to a server that has shut down.
const purge_start = mark_at(4, 23, 20)
const purge_length = 10

pub fn week() -> Counts {
  var rng = random.new(7)
  var minutes = List<Minute>()
  var backlog = 0
  for at in 0..7 * minutes_a_day {
    (load, speed) = conditions(at)
    queued = jitter(edit rng, load, 0.1)
    backlog += queued
    is_purging = purge_start <= at < purge_start + purge_length
    discarded = min(backlog, if is_purging { purge_rate } else { rng.below(4) })

    // The jobs from a minute's last few seconds are left for the next.
    finished = min(jitter(edit rng, speed, 0.04), max(backlog - discarded - queued / 15, 0))
    backlog -= finished + discarded
    minutes.push(Minute { queued, finished, discarded })
  }

  Counts { minutes, timeline: monday }
}

// Friday night, as if its export began in the middle of the pileup. Unless it's given a starting
// backlog, more jobs leave than ever arrived.
pub fn late_export() -> Counts {
  from = mark_at(4, 18, 0)
  Counts {
    minutes: week().minutes[from..mark_at(5, 6, 0)],
    timeline: Timeline { ..monday, first: monday.first + from },
  }
}

// Returns the load and the capacity in one minute.
fn conditions(at: Int) -> (F64, F64) {
  since_busiest = F64(at - mark_at(0, 17, 0)) / F64(minutes_a_day)
  var load = typical_load * (1.0 + 0.22 * (tau * since_busiest).cos())
  var speed = capacity
  for incident in incidents {
    progress = F64(at - incident.start) / F64(incident.length)
    if progress < 0.0 or progress >= 1.0 { continue }

    // Interest in a post rises quickly and fades slowly. This curve peaks at 1.
    interest = 6.75 * progress * (1.0 - progress) * (1.0 - progress)
    load *= 1.0 + (incident.load - 1.0) * interest
    speed *= incident.capacity
  }

  (load, speed)
}

fn jitter(edit rng: random.Rng, mean: F64, spread: F64) -> Count {
  (mean * (1.0 + spread * rng.normal())).round().to_int_clamped(0, max_count)
}
