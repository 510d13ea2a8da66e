// What a pileup's explanation and its summary both say.
import ../queue/findings { Finding }
import ../queue/forecast { Forecast }
import ../queue/pileups { Pileup }
import ../queue/prospects { Prospect }
import ../queue/workers
import ../state/source
import ./words

pub fn stop_note(finding: Finding) -> Text? {
  stop = try finding.stop
  ending = if stop.to == source.totals.last_mark() { ", until the counts end" } else { "" }
  "The workers stopped for {words.duration(stop.length() * 60)} "
    + "from {source.timeline.moment(stop.from)}{ending}."
}

pub fn hole_note(finding: Finding) -> Text? {
  if not finding.has_hole() { return none }
  "The counts have holes for {finding.minutes_in_holes.with_noun("minute", "minutes")} of this pileup, "
    + "so its figures may be off."
}

// The forecast with the workers that there really are, or what's said in its place.
pub fn forecast_note(pileup: Pileup, prospect: Prospect) -> Text? {
  match prospect {
    :inconsistent | :over => none
    :has_hole => if pileup.is_open { "There's no forecast, because of those holes." } else { none }
    :stopped => "There's no forecast until the workers run again."
    :running(trend) => {
      expected = trend.forecast(workers.actual)
      comma = if expected is :clears_in(_) { "," } else { "" }
      "The backlog {outcome(expected, pileup)}{comma} at the recent rates."
    }
  }
}

// The time names its day unless the pileup began on it, since a summary may give no other.
pub fn outcome(expected: Forecast, pileup: Pileup) -> Text {
  match expected {
    :clears_in(minutes) => {
      time = source.timeline.moment_after(pileup.start(), source.totals.last_mark() + minutes)
      "should clear in {words.duration(minutes * 60)}, around {time}"
    }
    :over_a_day => "would take over a day to clear"
    :not_clearing => "isn't clearing"
  }
}
