// What the caliper reads, in words, with the sum behind it.
import ../queue/totals { tally }
import ../state/lens
import ../state/source
import ../state/what_if
import ./words

live so_far = tally(source.totals.minutes[..lens.mark])

pub view Readout() {
  <section class="panel" id="readout" aria-label="Caliper reading">
    <h2>{source.timeline.moment(lens.mark)}</h2>
    <dl class="readings">
      <div>
        <dt>"↕ Backlog"</dt><dd class.danger={lens.backlog < 0}>{words.jobs(lens.backlog)}</dd>
      </div>
      <div><dt>"↔ Wait"</dt><dd>{words.wait(lens.wait)}</dd></div>
    </dl>
    <p class="muted">{outcome()}</p>
    if what_if.replayed is some(replayed) {
      <div id="replay-reading">
        <h3>"Imagined: replay with {words.setting(what_if.setting)} workers"</h3>
        <dl>
          <div><dt>"↕ Backlog"</dt><dd>{words.jobs(replayed.backlog(lens.mark))}</dd></div>
          <div><dt>"↔ Wait"</dt><dd>{words.wait(replayed.wait_at(lens.mark))}</dd></div>
        </dl>
      </div>
    }
    <dl class="sum">
      <div><dt>"Starting backlog"</dt><dd>{source.totals.starting_backlog.with_commas()}</dd></div>
      <div><dt>"+ queued so far"</dt><dd>{@so_far.queued.with_commas()}</dd></div>
      <div><dt>"− finished"</dt><dd>{@so_far.finished.with_commas()}</dd></div>
      <div><dt>"− discarded"</dt><dd>{@so_far.discarded.with_commas()}</dd></div>
    </dl>
  </section>
}

fn outcome() -> Text {
  match lens.wait {
    :about(0) => "The queue was empty, so a post would have gone straight out."
    :about(seconds) if seconds < 60 => "A post queued then left the queue within the minute."
    :about(seconds) => {
      left_at = source.timeline.moment_after(lens.mark, lens.mark + seconds / 60)
      "A post queued then left the queue around {left_at}."
    }
    :at_least(_) => "A post queued then was still waiting when the counts ended."
    :unknown => "The counts are inconsistent here: more jobs have left than ever arrived."
  }
}
