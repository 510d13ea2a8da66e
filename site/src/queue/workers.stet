// The "Workers" setting, in tenths of the workers that there really were.
pub type Workers = Int where 10 <= it <= 100

pub const actual: Workers = 10
pub const most: Workers = 100

// Returns the lowest setting that's enough, given that any higher one is too. It tries only seven.
pub fn lowest(is_enough: fn(Workers) -> Bool) -> Workers? {
  settings: List<Workers> = List.filled_by(most - actual + 1, at => actual + at)
  settings.get(settings.partition_point(setting => not is_enough(setting)))
}

expect [10, 11, 100, 101].map(needed => lowest(setting => setting >= needed)) == [10, 11, 100, none]
