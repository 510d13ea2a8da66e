import ../queue/workers
import ../state/source
import ../state/what_if
import ./words

pub view WorkersSlider() {
  <div id="workers">
    <div class="control">
      <label for="workers-setting">"Workers"</label>
      <input
        id="workers-setting"
        type="range"
        min={workers.actual}
        max={workers.most}
        value={what_if.setting}
        disabled={not source.is_consistent}
        aria-valuetext={words.setting(what_if.setting)}
        aria-describedby="workers-note"
        on.input={what_if.choose(value)}
      />
      <strong>{words.setting(what_if.setting)}</strong>
    </div>
    <small id="workers-note" class="muted">
      if source.is_consistent {
        "This assumes that work grows in step with workers, which a struggling database may not "
        "allow."
      } else {
        "These counts are inconsistent, so they can't be replayed until they're mended."
      }
    </small>
  </div>
}
