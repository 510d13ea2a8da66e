// How many workers the person is imagining. Nothing that's real depends on this.
import ../queue/replay { Replay }
import ../queue/workers { Workers }
import ./source

pub var setting = workers.actual

// This is none at 1.0×, where it would only repeat the real counts.
pub live replayed: Replay? = if source.is_consistent and @setting > workers.actual {
  Replay(source.totals, @setting)
} else {
  none
}

pub fn choose(chosen: Workers) { @setting = chosen }

pub fn reset() { @setting = workers.actual }
