// How a pileup's cause is named and colored.
import ../queue/causes { Cause }

pub table Verdict | label: Str         | reason: Str? {
  surge           | "Surge"            | "more jobs arrived than usual"
  slowdown        | "Slowdown"         | "the workers slowed down"
  both            | "Surge + slowdown" | "more jobs arrived than usual, and the workers slowed down"
  unclear         | "Cause unclear"    | none
  earlier         | "Began earlier"    | "jobs had piled up before the counts began"
}

pub table verdict_for(cause: Cause?) -> Verdict {
  some(:surge)    => :surge
  some(:slowdown) => :slowdown
  some(:both)     => :both
  some(:unclear)  => :unclear
  none            => :earlier
}

pub view Badge(verdict: Verdict) {
  <span class="badge cause-{verdict.name}">{verdict.label}</span>
}
