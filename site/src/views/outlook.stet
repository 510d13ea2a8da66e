// The part of a pileup's explanation that says when it will clear, and how many workers it takes.
import ../queue/findings { Finding }
import ../queue/forecast { Forecast, Trend }
import ../queue/pileups { Pileup }
import ../queue/replay
import ../queue/workers { Workers }
import ../state/source
import ../state/what_if
import ./words

pub view Outlook(finding: Finding) {
  <div id="outlook">
    if not source.is_consistent {
      <p>
        "These counts are inconsistent, so there's no replay, suggested setting or forecast until "
        "they're mended."
      </p>
    } else if finding.has_hole() {
      <p>
        "Because of its holes, this pileup gets no replay figures, suggested setting or forecast."
      </p>
    } else {
      if finding.pileup.is_open { <Clearing finding={finding}/> }
      <EnoughWorkers pileup={finding.pileup}/>
    }
  </div>
}

view Clearing(finding: Finding) {
  live trend = forecast.trend(source.totals, finding.pileup)

  <div id="forecast">
    <h3>"Forecast, as of {source.timeline.moment(source.totals.last_mark())}"</h3>
    <p>{forecast_note(finding) else ""}</p>
  </div>
  if @trend is some(known) { <AddingNow pileup={finding.pileup} trend={known}/> }
}

view AddingNow(pileup: Pileup, trend: Trend) {
  <div id="adding-now">
    <h3>"If you add workers now"</h3>
    if what_if.setting > workers.actual {
      <p id="at-setting">
        "With {words.setting(what_if.setting)} workers from now, the real backlog of "
        "{words.jobs(trend.backlog)} {outcome(trend.forecast(what_if.setting), pileup)}. "
        "This isn't the replay, which had those workers all along."
      </p>
    }

    if trend.workers_for_an_hour() is some(setting) {
      <p>
        "{words.setting(setting)} from now is the lowest setting to clear it in an hour or less: "
        "it {outcome(trend.forecast(setting), pileup)}."
      </p>
      <ChooseButton setting={setting}/>
    } else {
      <p>"No setting up to {words.setting(workers.most)} would clear it in an hour or less."</p>
    }
  </div>
}

view EnoughWorkers(pileup: Pileup) {
  live enough = replay.enough_workers(source.totals, pileup.marks, source.limit)
  live goal = "keeps all of this pileup's waits under {source.limit} minutes"

  <div id="enough">
    <h3>"If you'd had more workers all along"</h3>
    if @enough is some(setting) {
      <p>"{words.setting(setting)} is the lowest setting whose replay {@goal}."</p>
      <ChooseButton setting={setting}/>
    } else {
      <p>"No setting is enough. Not even the replay at {words.setting(workers.most)} {@goal}."</p>
    }
  </div>
}

view ChooseButton(setting: Workers) {
  <button
    class="small"
    aria-pressed={what_if.setting == setting}
    on.click={what_if.choose(setting)}
  >
    "Set workers to {words.setting(setting)}"
  </button>
}

// The forecast with the workers that there really are, or what's said in its place. The summary
// ends with it too.
pub fn forecast_note(finding: Finding) -> Text? {
  if not finding.pileup.is_open { return none }
  if finding.has_hole() { return "There's no forecast, because of those holes." }
  trend = forecast.trend(source.totals, finding.pileup)
    else return "There's no forecast until the workers run again."
  expected = trend.forecast(workers.actual)
  comma = if expected is :clears_in(_) { "," } else { "" }
  "The backlog {outcome(expected, finding.pileup)}{comma} at the recent rates."
}

// The time names its day unless the pileup began on it, since a summary may give no other.
fn outcome(expected: Forecast, pileup: Pileup) -> Text {
  match expected {
    :clears_in(minutes) => {
      time = source.timeline.moment_after(pileup.start(), source.totals.last_mark() + minutes)
      "should clear in {words.duration(minutes * 60)}, around {time}"
    }
    :over_a_day => "would take over a day to clear"
    :not_clearing => "isn't clearing"
  }
}
