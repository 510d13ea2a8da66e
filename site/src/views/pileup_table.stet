import fields
import extra/data_table { column }
import ../queue/findings { Finding }
import ../queue/replay { Figures }
import ../queue/totals { tally }
import ../state/lens
import ../state/source
import ../state/what_if
import ./labels { Badge, label_for }
import ./words

const limit_choices = [5, 15, 30, 60]

// A pileup's figures, in the form that the table sorts them by.
pub data Row {
  index: Int,
  // It's text because the table aligns a column of numbers to the right, which doesn't suit a date.
  // Zeros in front make it sort by time, and six digits are enough for 62 days of minutes.
  began: Text,
  cause: Text,
  minutes: Int,
  backlog: Int,
  wait: Int,
  discarded: Int,
}

pub Row is fields.Fields

fn row_for(index: Size, finding: Finding) -> Row {
  pileup = finding.pileup
  Row {
    index,
    began: pileup.start().zero_pad(6),
    cause: label_for(finding.cause),
    minutes: pileup.end() - pileup.start(),
    backlog: source.totals.backlog(pileup.peak),
    wait: pileup.longest_wait.seconds(),
    discarded: tally(source.totals.minutes[pileup.start()..pileup.end()]).discarded,
  }
}

pub view PileupTable() {
  live columns = [
    column("began", "Began"),
    column("cause", "Cause"),
    column("minutes", "Lasted"),
    column("backlog", "Peak backlog"),
    column("wait", "Longest wait"),
    column("discarded", "Discarded"),
  ]
  live rows = List.filled_by(source.findings.size, index => row_for(index, source.findings[index]))
  live table = data_table.table(@rows, row => "{row.index}", @columns, default_sort: "began")

  <section class="panel" id="pileups" aria-label="Pileups">
    <header class="row">
      <h2>{source.findings.size.with_noun("pileup", "pileups")}</h2>
      <label class="end">
        "Count waits of at least"
        <select
          aria-label="Count waits of at least"
          value={source.limit}
          on.change={source.set_limit(value)}
        >
          for minutes in limit_choices { <option value="{minutes}">"{minutes} minutes"</option> }
        </select>
      </label>
    </header>
    <data_table.Table table={@table} label="Pileups" empty="These counts show no wait that long.">
      view cell(row, field) { <Cell row={row} field={field}/> }
    </data_table.Table>
    if what_if.replayed is not none and not source.findings.is_empty() {
      <p id="replay-note">
        "The replay's figures are imagined, with {words.setting(what_if.setting)} workers all along."
      </p>
    }
    if source.findings.size > 10 { <data_table.Footer table={@table}/> }
  </section>
}

view Cell(row: Row, field: Str) {
  finding = source.findings.get(row.index) else return

  match field {
    "began" => <button
      class="link"
      aria-current={lens.finding_index == row.index}
      on.click={go_to(finding)}
    >
      {source.timeline.moment(finding.pileup.start())}
    </button>
    "cause" => <Badge cause={finding.cause}/>
    "minutes" => "{words.duration(row.minutes * 60)}{if finding.pileup.is_open { " so far" } else { "" }}"
    "backlog" => <div>
      {words.jobs(row.backlog)}<Replayed finding={finding} text_of={peak_text}/>
    </div>
    "wait" => <div>
      {words.wait(finding.pileup.longest_wait)}<Replayed finding={finding} text_of={wait_text}/>
    </div>
    else => "{row.discarded.with_commas()}"
  }
}

// The replay's figure goes under the real one, since two more columns don't fit a small screen.
view Replayed(finding: Finding, text_of: fn(Figures) -> Text) {
  replayed = what_if.replayed else return

  if finding.has_hole() {
    <small class="replayed muted">"no replay: " <span>"it has a hole"</span></small>
  } else {
    <small class="replayed imagined">
      "replay: " <span>{text_of(replayed.figures(finding.pileup.marks))}</span>
    </small>
  }
}

fn peak_text(figures: Figures) -> Text { words.jobs(figures.peak_backlog) }

fn wait_text(figures: Figures) -> Text { words.wait(figures.longest_wait) }

fn go_to(finding: Finding) {
  lens.show_pileup(finding.pileup)
  Window.scroll_into_view("bench")
  Window.focus("curves")
}
