// The day on which something was bought or sent.
pub module

import time

// The standard Date also has a year 0.
pub type Day = time.Date where it.year >= 1, "must be in the years 0001 to 9999"
