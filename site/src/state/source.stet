// The counts that are open, and what follows from them.
import ../input/samples
import ../queue/causes
import ../queue/pileups { Patience }
import ../queue/totals { Backlog, Totals }

pub var counts = samples.week()
pub var starting_backlog: Backlog = 0
pub var patience: Patience = 5

pub live timeline = @counts.timeline
pub live totals = Totals(@starting_backlog, @counts.minutes)
pub live findings = causes.explain(@totals, @patience)
