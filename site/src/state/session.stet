// Opens other counts. The lens and the workers start over each time, since they were chosen for the
// old ones.
import ./lens
import ./source { Pasted, Sample }
import ./what_if

pub fn open_sample(sample: Sample) {
  source.load_sample(sample)
  lens.reset()
  what_if.reset()
}

pub fn open_pasted(given: Pasted) {
  source.load_pasted(given)
  lens.reset()
  what_if.reset()
}
