// Where the person gives their own counts, and sees how they'll be read.
import uploads
import extra/code_view
import widgets/dialog
import ../input/counts { Counts }
import ../input/problems { Problem }
import ../queue/totals { Backlog, tally }
import ../state/session
import ../state/source { Pasted }

const example = """
  time,queued,finished,discarded
  2027-01-05 14:00,310,308,2
  2027-01-05 14:01,1250,470,0
  2027-01-05 14:02,1420,465,1
  """

type Reading = blank | good(Counts) | bad(Problem)

fn read(text: Str) -> Reading {
  if text.is_blank() { return :blank }
  :good(counts.parse(text) catch problem { return :bad(problem) })
}

fn marks_for(reading: Reading, text: Str) -> List<code_view.Mark> {
  :bad(problem) = reading else return []
  [
    code_view.Mark {
      line: problem.line,
      start: 0,
      end: text.lines().get(problem.line - 1)?.size else 0,
    },
  ]
}

pub view PasteDialog(on.close) {
  var text = source.pasted.text
  var starting_backlog: Backlog? = source.pasted.starting_backlog
  var has_bad_file = false
  live reading = read(@text)

  action open_files(files: List<File>) {
    restart if running

    file = files.first() else return
    contents = await Files.read_text(file)
    @has_bad_file = contents is none
    @text = contents else return
  }

  fn submit() {
    if @reading is not :good(_) { return }
    session.open_pasted(Pasted { text: @text, starting_backlog: @starting_backlog else 0 })
    on.close()
  }

  // A stray click outside mustn't throw away what's been pasted.
  <dialog.AlertDialog class="paste" aria-label="Your counts" on.close={on.close()}>
    <form on.submit={submit()}>
      <h2>"Paste your counts"</h2>
      <p class="muted">
        "Give a line for each minute, with the jobs queued, finished and discarded in that minute. "
        "The header and the times are optional. Nothing leaves this browser."
      </p>
      <uploads.DropZone on.files={open_files(value)}>
        // Tab leaves this field only after Escape, so Escape mustn't close the dialog from here.
        <code_view.CodeField
          aria-label="Counts"
          autofocus
          on.keydown.escape={event.prevent_default()}
          placeholder={example}
          value={edit @text}
          marks={marks_for(@reading, @text)}
        />
        <div class="row">
          <uploads.FileButton class="small" multiple={false} on.files={open_files(value)}>
            "Open a CSV file"
          </uploads.FileButton>
          <button
            type="button"
            class="small ghost"
            on.click={(@text, @starting_backlog, @has_bad_file) = ("", 0, false)}
          >
            "Clear"
          </button>
          if @has_bad_file {
            <span class="danger" role="alert">"That file isn't UTF-8 text."</span>
          }
        </div>
      </uploads.DropZone>
      <Preview reading={@reading}/>
      <label>
        "Jobs already waiting before the first line"
        <input inputmode="numeric" placeholder="0" value={edit @starting_backlog}/>
      </label>
      <footer>
        <button type="button" on.click={on.close()}>"Cancel"</button>
        <button class="primary" disabled={@reading is not :good(_)}>"Draw the curves"</button>
      </footer>
    </form>
  </dialog.AlertDialog>
}

view Preview(reading: Reading) {
  <div class="preview" role="status">
    match reading {
      :blank => <p class="muted">
        "Commas, tabs, semicolons and spaces all work. Escape and then Tab leaves the field."
      </p>
      :bad(problem) => <p class="danger">{problem.message()}</p>
      :good(found) => {
        <p class="success">{summary(found)}</p>
        for note in found.notes { <p class="warning">{note}</p> }
      }
    }
  </div>
}

fn summary(found: Counts) -> Text {
  sum = tally(found.minutes)
  "Read {found.minutes.size.with_noun("minute", "minutes")}: "
    + "{sum.queued.with_commas()} queued, "
    + "{sum.finished.with_commas()} finished and "
    + "{sum.discarded.with_commas()} discarded."
}
