// The "Workers" setting, in tenths of the workers that there really were.
pub type Workers = Int where 10 <= it <= 100

pub const actual: Workers = 10
pub const most: Workers = 100
