// Opens other counts. The lens has to start over each time, since its marks belong to the old ones.
import ./lens
import ./source { Pasted, Sample }

pub fn open_sample(sample: Sample) {
  source.load_sample(sample)
  lens.reset()
}

pub fn open_pasted(given: Pasted) {
  source.load_pasted(given)
  lens.reset()
}
