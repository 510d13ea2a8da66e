// The part of a pileup's explanation that says how many workers it takes.
import ../queue/causes { Finding }
import ../queue/pileups { Pileup }
import ../queue/replay
import ../queue/workers { Workers }
import ../state/source
import ../state/what_if
import ./words

pub view Outlook(finding: Finding) {
  <div id="outlook">
    if not what_if.is_offered {
      <p>
        "These counts are inconsistent, so there's no replay, suggested setting or forecast until "
        "they're mended."
      </p>
    } else if finding.minutes_in_holes > 0 {
      <p>
        "Because of its holes, this pileup gets no replay figures, suggested setting or forecast."
      </p>
    } else {
      <EnoughWorkers pileup={finding.pileup}/>
    }
  </div>
}

view EnoughWorkers(pileup: Pileup) {
  live enough = replay.enough_workers(source.totals, pileup.marks, source.patience)
  live goal = "keeps all of this pileup's waits under {source.patience} minutes"

  <div id="enough">
    <h3>"If you'd had more workers all along"</h3>
    if @enough is some(setting) {
      <p>"{words.setting(setting)} is the lowest setting whose replay {@goal}."</p>
      <ChooseButton setting={setting}/>
    } else {
      <p>"No setting is enough. Not even the replay at {words.setting(workers.most)} {@goal}."</p>
    }
  </div>
}

view ChooseButton(setting: Workers) {
  <button
    class="small"
    aria-pressed={what_if.setting == setting}
    on.click={what_if.choose(setting)}
  >
    "Set workers to {words.setting(setting)}"
  </button>
}
