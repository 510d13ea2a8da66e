// A few sentences on a pileup, for the admin to post.
import icons { Icon }
import widgets/toasts
import ../queue/causes { Cause }
import ../queue/findings { Finding }
import ../queue/prospects { Prospect }
import ../state/source
import ./sentences { forecast_note, hole_note, stop_note }
import ./words

pub view Summary(finding: Finding, prospect: Prospect) {
  // Nobody should be helped to publish figures that are known to be wrong.
  if prospect is not :inconsistent {
    text = summary(finding, prospect)
    <blockquote>{text}</blockquote>
    <button class="small" on.click={copy_summary(text)}>
      <Icon name={icons.clipboard_copy}/>"Copy a summary to post"
    </button>
  }
}

action copy_summary(text: Text) {
  skip if running

  if await Clipboard.write(text) {
    toasts.show("Copied the summary.", kind: :success)
  } else {
    toasts.show("This browser wouldn't copy it.", kind: :error)
  }
}

fn summary(finding: Finding, prospect: Prospect) -> Text {
  pileup = finding.pileup
  period = if pileup.is_open {
    "{source.timeline.moment(pileup.start())} onward"
  } else {
    source.timeline.between(pileup.start(), pileup.end())
  }

  because = reason_for(finding.cause).map(reason => ", probably because {reason}") else ""
  "Deliveries lagged from {period}{because}. "
    + "The backlog reached {words.jobs(source.totals.backlog(pileup.peak))}, "
    + "and the longest wait was {words.wait(pileup.longest_wait)}."
    + [stop_note(finding), hole_note(finding), forecast_note(pileup, prospect)]
      .filter_map(it => it)
      .map(note => " {note}")
      .join("")
}

table reason_for(cause: Cause) -> Str? {
  :surge    => "more jobs arrived than usual"
  :slowdown => "the workers slowed down"
  :both     => "more jobs arrived than usual, and the workers slowed down"
  :unclear  => none
  :earlier  => "jobs had piled up before the counts began"
}
