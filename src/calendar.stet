// The ends of the calendar, counted from the start of 1970.

pub const first_day_number = -719_528  // 0000-01-01
pub const last_day_number = 2_932_896  // 9999-12-31

pub const seconds_in_day = 86_400
pub const first_second = first_day_number * seconds_in_day
pub const last_second = (last_day_number + 1) * seconds_in_day - 1
