import time { YearMonth }

const month_names: [Str] = [
  "January", "February", "March", "April", "May", "June", "July", "August", "September", "October",
  "November", "December",
]

pub fn month_name(month: YearMonth) -> Text { month_names[month.month - 1] }

// Writes a month as in "February 2027".
pub fn month_title(month: YearMonth) -> Text { "{month_name(month)} {month.year}" }
