// The sum that the counts have to satisfy, and a warning when they don't.
import icons { Icon }
import ../queue/totals { Backlog, tally }
import ../queue/waits
import ../state/lens
import ../state/source
import ./words

pub view Balance() {
  live sum = tally(source.totals.minutes)
  live left_over = source.totals.backlog(source.totals.last_mark())

  <section class="panel" id="balance" aria-label="Balance">
    <div class="terms">
      <label class="term">
        <span>"Starting backlog"</span>
        <input
          inputmode="numeric"
          value={source.totals.starting_backlog}
          on.change={source.set_starting_backlog(value)}
        />
      </label>
      <Term class="queued" label="+ Queued" count={@sum.queued}/>
      <Term class="finished" label="− Finished" count={@sum.finished}/>
      <Term class="discarded" label="− Discarded" count={@sum.discarded}/>
      <Term class.danger={@left_over < 0} label="= Backlog at the end" count={@left_over}/>
    </div>
    if waits.oldest_waiting(source.totals) is some(wait) and wait.seconds() > 0 {
      <p class="muted">"The oldest job that's still in the queue has waited {words.wait(wait)}."</p>
    }
    for note in source.notes { <p class="warning">{note}</p> }
  </section>
}

view Term(label: Str, count: Int, ...div) {
  <div class="term" ...><span>{label}</span><strong>{count.with_commas()}</strong></div>
}

pub view Inconsistency() {
  live missing = source.totals.missing_jobs()

  first = source.inconsistent_marks.first() else return

  <div id="inconsistency" role="alert">
    <Icon name={icons.triangle_alert}/>
    <p>
      <strong>"These counts are inconsistent. "</strong>
      <span id="shortfall">
        "The backlog is negative by {source.timeline.moment(first.from)}, and falls as low as {words.jobs(-@missing)}."
      </span>
      " Some jobs were already waiting, arrived uncounted or were counted out twice, so don't trust the waits or the causes yet."
    </p>
    <div class="row">
      <button on.click={lens.move_caliper(first.from)}>"Show where"</button>
      if Backlog.of(source.totals.starting_backlog + @missing) is some(enough) {
        <button on.click={source.set_starting_backlog(enough)}>
          "Start with {words.jobs(enough)}"
        </button>
      }
    </div>
  </div>
}
