// The whole numbers from `from` up to `to`, which is left out.
pub data Span { from: Size, to: Size } where from < to

pub fn Span.length(self) -> Int { @to - @from }

pub fn Span.has(self, at: Int) -> Bool { @from <= at < @to }

// Returns each unbroken run of true flags, in order.
pub fn runs(flags: [Bool]) -> List<Span> {
  claim every run in result { run.to <= flags.size }
  claim every at in 0..flags.size { flags[at] == result.any(run => run.has(at)) }
  claim every later in 0..result.size {
    every earlier in 0..later { result[earlier].to < result[later].from }
  }

  // A run has no break in it, and couldn't be longer.
  claim every run in result {
    every at in run.from..run.to { flags[at] }
  }

  claim every run in result {
    (run.from == 0 or not flags[run.from - 1]) and (run.to == flags.size or not flags[run.to])
  }

  var found = List<Span>()
  var from: Size = 0
  for at, flag in flags {
    if flag { continue }
    if from < at { found.push(Span { from, to: at }) }
    from = at + 1
  }

  if from < flags.size { found.push(Span { from, to: flags.size }) }
  found
}

expect runs([]).is_empty()
expect runs([true, false, false, true, true]) == [Span { from: 0, to: 1 }, Span { from: 3, to: 5 }]
