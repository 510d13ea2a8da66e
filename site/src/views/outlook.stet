// The part of a pileup's explanation that says when it will clear, and how many workers it takes.
import ../queue/forecast { Trend }
import ../queue/pileups { Pileup }
import ../queue/prospects { Prospect }
import ../queue/replay
import ../queue/workers { Workers }
import ../state/source
import ../state/what_if
import ./sentences { forecast_note, outcome }
import ./words

pub view Outlook(pileup: Pileup, prospect: Prospect) {
  <div id="outlook">
    match prospect {
      :inconsistent => <p>
        "These counts are inconsistent, so there's no replay, suggested setting or forecast until "
        "they're mended."
      </p>
      :has_hole => <p>
        "Because of its holes, this pileup gets no replay figures, suggested setting or forecast."
      </p>
      :over | :stopped | :running(_) => {
        if forecast_note(pileup, prospect) is some(note) { <Clearing note={note}/> }
        if prospect is :running(trend) { <AddingNow pileup={pileup} trend={trend}/> }
        <EnoughWorkers pileup={pileup}/>
      }
    }
  </div>
}

view Clearing(note: Str) {
  <div id="forecast">
    <h3>"Forecast, as of {source.timeline.moment(source.totals.last_mark())}"</h3>
    <p>{note}</p>
  </div>
}

view AddingNow(pileup: Pileup, trend: Trend) {
  <div id="adding-now">
    <h3>"If you add workers now"</h3>
    if what_if.setting > workers.actual {
      <p id="at-setting">
        "With {words.setting(what_if.setting)} workers from now, the real backlog of "
        "{words.jobs(trend.backlog)} {outcome(trend.forecast(what_if.setting), pileup)}. "
        "This isn't the replay, which had those workers all along."
      </p>
    }

    if trend.workers_for_an_hour() is some(setting) {
      <p>
        "{words.setting(setting)} from now is the lowest setting to clear it in an hour or less: "
        "it {outcome(trend.forecast(setting), pileup)}."
      </p>
      <ChooseButton setting={setting}/>
    } else {
      <p>"No setting up to {words.setting(workers.most)} would clear it in an hour or less."</p>
    }
  </div>
}

view EnoughWorkers(pileup: Pileup) {
  live enough = replay.enough_workers(source.totals, pileup.marks, source.limit)
  live goal = "keeps all of this pileup's waits under {source.limit} minutes"

  <div id="enough">
    <h3>"If you'd had more workers all along"</h3>
    if @enough is some(setting) {
      <p>"{words.setting(setting)} is the lowest setting whose replay {@goal}."</p>
      <ChooseButton setting={setting}/>
    } else {
      <p>"No setting is enough. Not even the replay at {words.setting(workers.most)} {@goal}."</p>
    }
  </div>
}

view ChooseButton(setting: Workers) {
  <button
    class="small"
    aria-pressed={what_if.setting == setting}
    on.click={what_if.choose(setting)}
  >
    "Set workers to {words.setting(setting)}"
  </button>
}
