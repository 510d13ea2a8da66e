// Explains the pileup that the caliper is in.
import icons { Icon }
import ../queue/bursts { Burst }
import ../queue/causes { deciding_burst }
import ../queue/evidence { Evidence }
import ../queue/findings { Finding }
import ../queue/pileups { Pileup }
import ../queue/prospects { prospect_of }
import ../queue/rates { Basis }
import ../state/lens
import ../state/source
import ./labels { Badge }
import ./outlook { Outlook }
import ./sentences { hole_note, stop_note }
import ./summary { Summary }
import ./words

table basis_note(basis: Basis?) -> Str {
  some(:other_days) => "“Usual” is the same hours on other days."
  some(:nearby)     => "“Usual” is the calm minutes nearby."
  none              => "It was never calm, so there's nothing to compare these with."
}

pub view Diagnosis() {
  <section class="panel" id="diagnosis" aria-label="Diagnosis">
    <header class="row">
      <h2>
        if lens.finding_index is some(index) {
          "Pileup {index + 1} of {source.findings.size}"
        } else {
          "No pileup here"
        }
      </h2>
      <StepButton label="Previous pileup" to={lens.previous_pileup}>
        <Icon name={icons.chevron_left}/>
      </StepButton>
      <StepButton label="Next pileup" to={lens.next_pileup}>
        <Icon name={icons.chevron_right}/>
      </StepButton>
    </header>
    if lens.finding_index is some(index) {
      <Explanation finding={source.findings[index]}/>
    } else if source.findings.is_empty() {
      <p class="muted">"These counts show no wait of {source.limit} minutes or more."</p>
    } else {
      <p class="muted">
        "Move the caliper into a pileup, or step to one with the arrows, to see what caused it."
      </p>
    }
  </section>
}

view StepButton(label: Literal, to: Pileup?, children: view()) {
  <button
    class="icon small"
    aria-label={label}
    data-tip={label}
    disabled={to is none}
    on.click={lens.show_pileup(to else return)}
  >
    children()
  </button>
}

view Explanation(finding: Finding) {
  live prospect = prospect_of(source.totals, finding, source.is_consistent)

  <Badge cause={finding.cause}/>
  if finding.evidence is some(evidence) {
    <Comparison evidence={evidence}/>
  } else if finding.cause == :earlier {
    <p class="muted">"It had built up before the counts began, so they can't show its cause."</p>
  }

  if finding.evidence is some(evidence) and deciding_burst(evidence) is some(burst) {
    <p class="burst">{burst_note(burst)}</p>
  }
  if stop_note(finding) is some(note) { <p class="stop">{note}</p> }
  if hole_note(finding) is some(note) {
    <p class="holes">{note}</p>
    <p class="advice">
      "Supply the missing lines, as zeros if the server was really idle. "
      "If the clocks changed, give the times in UTC or with their offsets instead."
    </p>
  } else if finding.cause == :unclear {
    <p class="advice">
      "These counts can't settle the cause. Try counts that begin before the trouble, or a longer "
      "limit under “Count waits of at least” if the queue always has some wait."
    </p>
  }

  <Outlook pileup={finding.pileup} prospect={@prospect}/>
  <Summary finding={finding} prospect={@prospect}/>
}

view Comparison(evidence: Evidence) {
  live arrivals = evidence.arrivals.hourly()
  live work = evidence.work.hourly()
  live usual_arrivals = evidence.usual?.arrivals.hourly()
  live usual_work = evidence.usual?.work.hourly()
  live most = [@arrivals, @work, @usual_arrivals else 0, @usual_work else 0, 1].max() else 1

  <Gauge
    class="arrivals"
    label="Arrivals as it built up"
    rate={@arrivals}
    usual={@usual_arrivals}
    most={@most}
  />
  <Gauge class="work" label="Work at its slowest" rate={@work} usual={@usual_work} most={@most}/>
  <small class="muted">{basis_note(evidence.usual?.basis)}</small>
}

// A bar for the rate, with a notch at the usual one if that's known.
view Gauge(label: Str, rate: Int, usual: Int?, most: Int, ...div) {
  <div class="gauge" ...>
    <p><span>{label}</span><strong>{words.rate(F64(rate) / 60.0)}</strong></p>
    <div class="track">
      <div class="bar" style.width="{rate * 100 / most}%"></div>
      if usual is some(known) { <div class="notch" style.left="{known * 100 / most}%"></div> }
    </div>
    if usual is some(known) { <small class="muted">{times_usual(rate, known)}</small> }
  </div>
}

fn times_usual(rate: Int, usual: Int) -> Text {
  if usual == 0 { return "usually none" }
  "{(F64(rate) / F64(usual)).to_fixed(1)}× the usual {words.rate(F64(usual) / 60.0)}"
}

fn burst_note(burst: Burst) -> Text {
  rate = words.rate(F64(burst.arrivals.jobs) / F64(burst.arrivals.minutes))
  "At their busiest, arrivals averaged {rate} for {words.duration(burst.arrivals.minutes * 60)} "
    + "from {source.timeline.moment(burst.from)}."
}
