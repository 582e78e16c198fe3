// Helpers that the scenes share.
import time
import ./meal { Terms }

// Every scene starts on Monday, March 1, 2027.
pub fn march(day: Int) -> time.Date { time.Date.of(2027, 3, day) else panic("not in March") }

pub fn lunch(day: Int = 1) -> Terms {
  Terms { title: "Lunch", day: march(day), head_count: 8, budget: 60, brief: "" }
}
