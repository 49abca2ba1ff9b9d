// The town's clock. It lingers over the two rush hours, and hurries through the rest.

pub const shift_starts: F64 = 4.0
pub const work_starts: F64 = 9.0
pub const work_ends: F64 = 16.0
pub const evening_ends: F64 = 20.0
pub const minutes_per_day = 24 * 60

// The seconds that one step takes. The rules about vehicles count on a step's being short.
pub type Tick = F32 where 0 <= it <= 0.125

// `hours` counts from the first midnight.
pub data Day { hours: F64 = shift_starts }

pub fn Day.hour(self) -> F64 { @hours - (@hours / 24.0).floor() * 24.0 }

// The first morning is number 1.
pub fn Day.number(self) -> Int { (@hours / 24.0).to_int_clamped() + 1 }

// How many times work has started.
pub fn Day.mornings_over(self) -> Int {
  @number() - (if @hour() < work_starts { 1 } else { 0 })
}

pub fn Day.step(edit self, seconds: F32) { @hours += F64(seconds) / seconds_per_hour(@hour()) }

fn seconds_per_hour(hour: F64) -> F64 {
  if shift_starts <= hour < work_starts { return 36.0 }
  if work_ends <= hour < evening_ends { return 22.0 }
  4.0
}

// The whole minutes since the first midnight.
pub fn Day.minute(self) -> Int { (@hours * 60.0).to_int_clamped() }

pub fn Day.label(self) -> Text { label_of(@minute()) }

pub fn label_of(minute: Int) -> Text {
  minutes = minute % minutes_per_day
  half = if minutes < 12 * 60 { "am" } else { "pm" }
  "{(minutes / 60 + 11) % 12 + 1}:{(minutes % 60).zero_pad(2)} {half}"
}

expect [0.0, 4.5, 12.25, 23.999, 33.0].map(hours => Day { hours }.label())
  == ["12:00 am", "4:30 am", "12:15 pm", "11:59 pm", "9:00 am"]

expect [4.0, 23.999, 24.0, 47.999, 48.0].map(hours => Day { hours }.number()) == [1, 1, 2, 2, 3]
expect [4.0, 8.99, 9.0, 32.9, 33.0].map(hours => Day { hours }.mornings_over()) == [0, 0, 1, 1, 2]

test "a morning takes three minutes" {
  var day = Day {}
  for _ in 0..179 { day.step(1) }
  expect day.mornings_over() == 0
  day.step(2)
  expect day.mornings_over() == 1
}
