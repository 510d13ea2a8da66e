// The counts that are open, and what follows from them.
import json { Json }
import storage
import ../input/counts { Counts, parse }
import ../input/samples
import ../queue/findings { explain }
import ../queue/pileups { Limit }
import ../queue/totals { Backlog, Totals }

pub table Sample | title: Str {
  week           | "Sample week"
  late_export    | "Sample that doesn't add up"
}

pub data Pasted { text: Text = "", starting_backlog: Backlog = 0 }
Pasted is Json

// `sample` is none for the person's own counts.
data Opened { counts: Counts, starting_backlog: Backlog = 0, sample: Sample? = none }

// A tab reads what's saved only as it opens, so that two tabs can show different counts.
live saved = storage.slot("pasted", Pasted {})
pub var pasted = @saved.value
var opened = from_pasted(@pasted) else from_sample(:week)
pub var limit: Limit = 5

pub live title: Text = @opened.sample?.title else "Your counts"
pub live timeline = @opened.counts.timeline
pub live notes = @opened.counts.notes
pub live totals = Totals(@opened.starting_backlog, @opened.counts.minutes)
pub live inconsistent_marks = @totals.inconsistent_marks()

// Inconsistent counts are drawn as they are, but until they're mended, they get no replay,
// suggested setting, forecast, on-time figures or summary.
pub live is_consistent = @inconsistent_marks.is_empty()

pub live findings = explain(@totals, @limit)

fn from_sample(sample: Sample) -> Opened {
  match sample {
    :week => Opened { counts: samples.week(), sample }
    :late_export => Opened { counts: samples.late_export(), sample }
  }
}

fn from_pasted(given: Pasted) -> Opened? {
  Opened {
    counts: parse(given.text) catch _ { return none },
    starting_backlog: given.starting_backlog,
  }
}

pub fn load_sample(sample: Sample) { @opened = from_sample(sample) }

pub fn load_pasted(given: Pasted) {
  @opened = from_pasted(given) else panic("the dialog only submits counts that it has read")
  @pasted = given
  @saved.set(given)
}

pub fn set_starting_backlog(starting_backlog: Backlog) {
  @opened.starting_backlog = starting_backlog
  if @opened.sample is not none { return }
  @pasted.starting_backlog = starting_backlog

  // Another tab may have saved newer counts since, and this isn't their starting backlog.
  text = @pasted.text
  @saved.change(it => if it.text == text { it.starting_backlog = starting_backlog })
}

pub fn set_limit(minutes: Limit) { @limit = minutes }
