// The units of time that the rules, the input and the drawings share.
pub const minutes_a_day = 1440
