import fields
import extra/data_table { column }
import ../queue/causes { Finding }
import ../queue/replay { Figures }
import ../queue/totals { tally }
import ../state/lens
import ../state/source
import ../state/what_if
import ./verdicts { Badge, verdict_for }
import ./words

const patience_choices = [5, 15, 30, 60]

// A pileup's figures, in the form that the table sorts them by.
pub data Row {
  index: Int,
  began: Text,
  cause: Text,
  minutes: Int,
  backlog: Int,
  wait: Int,
  discarded: Int,
  // These are none if there's no replay, or the pileup has a hole.
  replay_backlog: Int?,
  replay_wait: Int?,
}

pub Row is fields.Fields

fn row_for(index: Size, finding: Finding) -> Row {
  pileup = finding.pileup
  imagined = replay_figures(finding)
  Row {
    index,
    began: pileup.start().zero_pad(6),
    cause: verdict_for(finding.cause()).label,
    minutes: pileup.end() - pileup.start(),
    backlog: source.totals.backlog(pileup.peak),
    wait: pileup.longest_wait.seconds(),
    discarded: tally(source.totals.minutes[pileup.start()..pileup.end()]).discarded,
    replay_backlog: imagined?.peak_backlog,
    replay_wait: imagined?.longest_wait.seconds(),
  }
}

fn replay_figures(finding: Finding) -> Figures? {
  if finding.minutes_in_holes > 0 { return none }
  what_if.replayed?.figures(finding.pileup.marks)
}

pub view PileupTable() {
  live real_columns: List<data_table.Column> = [
    column("began", "Began"),
    column("cause", "Cause"),
    column("minutes", "Lasted"),
    column("backlog", "Peak backlog"),
    column("wait", "Longest wait"),
    column("discarded", "Discarded"),
  ]
  live replay_columns = [
    column("replay_backlog", "Replay's peak"),
    column("replay_wait", "Replay's wait"),
  ]
  live columns = if what_if.replayed is none {
    @real_columns
  } else {
    @real_columns + @replay_columns
  }

  live rows = List.filled_by(source.findings.size, index => row_for(index, source.findings[index]))
  live table = data_table.table(@rows, row => "{row.index}", @columns, default_sort: "began")

  <section class="panel" id="pileups" aria-label="Pileups">
    <header class="row">
      <h2>{source.findings.size.with_noun("pileup", "pileups")}</h2>
      <label class="end">
        "Count waits of at least"
        <select
          aria-label="Count waits of at least"
          value={source.patience}
          on.change={source.set_patience(value)}
        >
          for minutes in patience_choices { <option value="{minutes}">"{minutes} minutes"</option> }
        </select>
      </label>
    </header>
    <data_table.Table table={@table} label="Pileups" empty="These counts show no wait that long.">
      view cell(row, field) { <Cell row={row} field={field}/> }
    </data_table.Table>
    if what_if.replayed is not none and not source.findings.is_empty() {
      <p id="replay-note">
        "The replay's peak backlog and longest wait are imagined, with "
        "{words.setting(what_if.setting)} workers all along."
      </p>
    }
    if source.findings.size > 10 { <data_table.Footer table={@table}/> }
  </section>
}

view Cell(row: Row, field: Str) {
  finding = source.findings.get(row.index) else return

  match field {
    "began" => <button
      class="link"
      aria-current={lens.finding_index == row.index}
      on.click={go_to(finding)}
    >
      {source.timeline.moment(finding.pileup.start())}
    </button>
    "cause" => <Badge verdict={verdict_for(finding.cause())}/>
    "minutes" => "{words.duration(row.minutes * 60)}{if finding.pileup.is_open { " so far" } else { "" }}"
    "backlog" => "{words.jobs(row.backlog)}"
    "wait" => "{words.wait(finding.pileup.longest_wait)}"
    "discarded" => "{row.discarded.with_commas()}"
    else => if replay_figures(finding) is some(imagined) {
      <span class="imagined">
        {
          if field == "replay_wait" {
            words.wait(imagined.longest_wait)
          } else {
            words.jobs(imagined.peak_backlog)
          }
        }
      </span>
    } else {
      <span class="muted">"unknown: has a hole"</span>
    }
  }
}

fn go_to(finding: Finding) {
  lens.show_pileup(finding.pileup)
  Window.scroll_into_view("title")
  Window.focus("curves")
}
