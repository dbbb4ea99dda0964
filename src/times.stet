// The two ways that a time is written.
import ./units { second }

// It rounds up, so that a countdown shows 0:00 only once the time is up.
pub fn clock_face(ticks: Int) -> Text {
  seconds = ticks.ceil_div(second)
  "{seconds / 60}:{(seconds % 60).zero_pad(2)}"
}

pub fn stopwatch(ticks: Int) -> Text {
  hundredths = ticks * 100 / second
  "{hundredths / 6000}:{(hundredths / 100 % 60).zero_pad(2)}.{(hundredths % 100).zero_pad(2)}"
}

expect stopwatch(0) == "0:00.00" and stopwatch(1499) == "0:59.96" and stopwatch(1501) == "1:00.04"
