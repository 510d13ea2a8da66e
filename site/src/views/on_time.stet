// One line to quote, which says what share of the jobs on show went out on time.
import ../queue/punctuality { Punctuality }
import ../queue/spans { Span }
import ../queue/totals { tally }
import ../state/lens
import ../state/source
import ../state/what_if
import ./words

live shown = Span { from: lens.viewport.from, to: lens.viewport.to }
live period = source.timeline.between(@shown.from, @shown.to)

pub view OnTime() {
  <p id="on-time">
    if source.is_consistent {
      <Figures/>
    } else {
      "These counts are inconsistent, so there are no on-time figures until they're mended."
    }
  </p>
}

view Figures() {
  live jobs = punctuality.real(source.totals, @shown, source.limit)
  live replayed = what_if.replayed.map(it => punctuality.imagined(it, @shown, source.limit))
  live discarded = tally(source.totals.minutes[@shown.from..@shown.to]).discarded
  live has_hole = source.totals.minutes[@shown.from..@shown.to].any(minute => minute.is_in_hole)

  if @jobs.queued() == 0 {
    "No jobs were queued from {@period}."
  } else {
    <strong>"{share(@jobs, "At least")} of jobs were on time"</strong>
    " from {@period}. {breakdown(@jobs)}"
    if @discarded > 0 { " {discards_sentence(@discarded)}" }
    if @replayed is some(imagined) {
      <span class="imagined">
        " Imagined: {share(imagined, "at least")} in the replay with "
        "{words.setting(what_if.setting)} workers."
      </span>
    }
  }

  if @has_hole {
    " The counts have holes in that time, so the figures may be off."
  }
}

// Jobs that are undecided may yet have been on time, which makes the share a minimum.
fn share(jobs: Punctuality, at_least: Str) -> Text {
  percent = "{jobs.share() / 10}.{jobs.share() % 10}%"
  if jobs.undecided > 0 { "{at_least} {percent}" } else { percent }
}

fn breakdown(jobs: Punctuality) -> Text {
  decided = "Of {words.jobs(jobs.queued())} queued, {so_many_were(jobs.on_time)} on time "
    + "(a wait of under {source.limit} minutes) and {so_many_were(jobs.late)} late."
  if jobs.undecided == 0 { return decided }
  "{decided} The other {jobs.undecided.with_commas()} came too near the end of the counts to tell."
}

fn discards_sentence(count: Int) -> Text {
  "In that time, {words.jobs(count)} {was_or_were(count)} discarded. "
    + "Discards count as leaving, so on time doesn't mean delivered."
}

fn so_many_were(count: Int) -> Text { "{count.with_commas()} {was_or_were(count)}" }

fn was_or_were(count: Int) -> Str {
  if count == 1 { "was" } else { "were" }
}
