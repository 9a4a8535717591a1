// The feed, which gives the box its sunshine, its usage and its time.
import ./calendar { Minute, minutes_per_day }
import ./controller { Conditions }

pub type Minutes = Int where 1 <= it <= minutes_per_day

// Some minutes in which nothing changes. `is_wiped` says that the panel was cleaned as they began.
pub data Stretch { start: Minute, end: Minute, conditions: Conditions, is_wiped: Bool }
  where start < end <= start + minutes_per_day

pub type Turn = next | repeat | out_of_turn

// The first stretch sets the clock. After that, each has to start where the latest one ended.
pub fn turn_of(stretch: Stretch, latest: Stretch?) -> Turn {
  // No minute is run twice or skipped.
  claim (result is :next) == (latest is none or latest?.end == stretch.start)
  claim (result is :repeat) == (latest == stretch)

  previous = latest else return :next
  if stretch == previous {
    :repeat
  } else if stretch.start == previous.end {
    :next
  } else {
    :out_of_turn
  }
}
