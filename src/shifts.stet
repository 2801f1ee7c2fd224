// The day and hours of a job, and its cutoff, by the school's own calendar and clock.
must not panic

import time

pub type Minute = Int where 0 <= it < 24 * 60  // since midnight

// A shift includes its start but not its end, so another can start as it ends.
pub data Shift { date: time.Date, start: Minute, end: Minute } where start < end

pub fn Shift.text(self) -> Text { "{@date} {clock_time(@start)} {clock_time(@end)}" }

fn clock_time(minute: Minute) -> Text { "{(minute / 60).zero_pad(2)}:{(minute % 60).zero_pad(2)}" }

spec fn Shift.includes(self, minute: Int) -> Bool { @start <= minute < @end }

pub fn Shift.overlaps(self, other: Shift) -> Bool {
  // Two shifts overlap exactly when someone would have to be at both during the same minute.
  claim result
    == (@date == other.date and any minute: Int { @includes(minute) and other.includes(minute) })

  spec later_start = max(@start, other.start)
  prove if @start < other.end and other.start < @end {
    @includes(later_start) and other.includes(later_start)
  }

  @date == other.date and @start < other.end and other.start < @end
}

// A shift's start and end, without its date.
pub data Hours { start: Minute, end: Minute } where start < end

pub fn Hours.on(self, date: time.Date) -> Shift { Shift { date, start: @start, end: @end } }

// The time before which an absence mustn't be given up on.
pub data Cutoff { date: time.Date, minute: Minute }

pub fn Cutoff.text(self) -> Text { "UNTIL {@date} {clock_time(@minute)}" }
