// Finds the minutes that are fit to take the usual rates from.
import ./pileups { Pileup }
import ./rates { is_rising }
import ./totals { Minute, Totals }

// A minute is calm if it's in no pileup or hole, and doesn't end with a negative backlog.
spec fn is_calm(totals: Totals, found: [Pileup], at: Size) -> Bool {
  at < totals.last_mark()
    and not totals.minutes[at].is_in_hole
    and totals.backlog(at + 1) >= 0
    and every pileup in found { at < pileup.start() or at >= pileup.end() }
}

spec fn indexes_of(minutes: [Minute]) -> [Size] {
  claim result.size == minutes.size and every at, index in result { index == at }

  List.filled_by(minutes.size, at => at)
}

pub spec fn calm_among(totals: Totals, found: [Pileup]) -> [Size] {
  opaque
  indexes_of(totals.minutes).filter(at => is_calm(totals, found, at))
}

// So no minute of a hole goes into a usual rate.
pub proof fn holes_are_never_calm(totals: Totals, found: [Pileup]) {
  claim every at in calm_among(totals, found) {
    at < totals.last_mark() and not totals.minutes[at].is_in_hole
  }
}

pub fn calm_minutes(totals: Totals, found: [Pileup]) -> List<Size> {
  claim result == calm_among(totals, found)
  claim is_rising(result) and every at in result { at < totals.last_mark() }

  var is_troubled = List.filled_by(
    totals.minutes.size,
    at => totals.minutes[at].is_in_hole or totals.backlog(at + 1) < 0,
  )
  for pileup in found {
    for at in pileup.start()..pileup.end() { is_troubled[at] = true }
  }

  prove every at, troubled in is_troubled { troubled != is_calm(totals, found, at) }
  var calm = List<Size>()
  for at, troubled in is_troubled {
    if not troubled { calm.push(at) }
  }

  calm
}
