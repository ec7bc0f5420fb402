// When one timer may fire.

pub type Tolerance = Duration where it >= 0s

// A timer's window runs from `due - early` to `due + late`, and includes both ends.
pub data Schedule {
  due: Moment,
  early: Tolerance = 0s,
  late: Tolerance = 0s,
  // A deferrable timer never wakes the device. Once its window has opened it fires at the next
  // wakeup, even if the window has closed by then.
  is_deferrable: Bool = false,
}

pub fn Schedule.opens(self) -> Moment { @due - @early }

pub fn Schedule.closes(self) -> Moment { @due + @late }
