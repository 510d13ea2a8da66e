// How a pileup's cause is named and colored.
import ../queue/causes { Cause }

pub table label_for(cause: Cause) -> Str {
  :surge    => "Surge"
  :slowdown => "Slowdown"
  :both     => "Surge + slowdown"
  :unclear  => "Cause unclear"
  :earlier  => "Began earlier"
}

pub view Badge(cause: Cause) {
  <span class="badge cause-{cause.name}">{label_for(cause)}</span>
}
