// When a place is open. The page reads and prints these times too.
import time

pub type MinuteOfDay = Int where 0 <= it <= 24 * 60

// Unlike a `time.TimeOfDay`, this can be 24:00.
pub data ClockTime { minute: MinuteOfDay }

pub ClockTime is Shown, FromText {
  misfit = "must be a time from 00:00 to 24:00"

  fn text(self) -> Text { "{(@minute / 60).zero_pad(2)}:{(@minute % 60).zero_pad(2)}" }

  fn read(text: Str) -> ClockTime? {
    if text == "24:00" { return ClockTime { minute: 24 * 60 } }
    if text.size > 5 { return none }
    typed = try time.TimeOfDay.parse(text.pad_start(5, fill: '0'))
    ClockTime { minute: typed.hour * 60 + typed.minute }
  }
}

pub data Times { opens: ClockTime, closes: ClockTime }
  where opens.minute < closes.minute, "The closing time has to be later than the opening time."

// From Monday to Sunday. A day that's none is closed.
pub type Week = List<Times?> where it.size == 7, "Give the hours for all seven days."

test "a time is read back as it's printed" (clock: ClockTime) {
  expect ClockTime.read("{clock}") == clock
}

expect ClockTime.read("9:05") == ClockTime { minute: 545 }

expect ClockTime.read(each("", "9", ":30", "9:5", "9:60", "24:01", "25:00", "-1:00", "9:00:30"))
  is none
