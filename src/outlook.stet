// What the box expects in one minute, and what it keeps because of that.
import ./units { Energy }

pub data Outlook {
  night: Energy,  // what the lamps usually need in the rest of the night, or by day in all of it
  morning: Energy,  // what they usually need from 06:00 to 08:00
  this_morning: Energy,  // in those hours, what's still to come of today's
}

// The lighting reserve.
pub fn Outlook.reserve(self) -> Energy { @this_morning + @night + @morning }
