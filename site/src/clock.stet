// Times of day, on the 12-hour clock that English uses and the 24-hour one that French does.
import ./language { Language }

pub const minutes_a_day = 24 * 60

pub type Hour = Int where 0 <= it <= 23
pub type DialHour = Int where 1 <= it <= 12
pub type Minute = Int where 0 <= it <= 59
pub type Half = am | pm

pub data Time { hour: Hour, minute: Minute }

pub fn Time.on_dial(hour: DialHour, minute: Minute, half: Half) -> Time {
  // 12 a.m. is midnight and 12 p.m. is noon.
  claim (result.hour < 12) == (half == :am)
  claim result.hour % 12 == hour % 12 and result.minute == minute

  Time { hour: hour % 12 + (if half == :pm { 12 } else { 0 }), minute }
}

pub fn Time.dial(self) -> (DialHour, Half) {
  claim Time.on_dial(result.0, @minute, result.1) == self

  ((@hour + 11) % 12 + 1, if @hour < 12 { :am } else { :pm })
}

// No two readings of the 12-hour clock are taken for the same time.
pub proof fn dial_reads_back(hour: DialHour, minute: Minute, half: Half) {
  claim Time.on_dial(hour, minute, half).dial() == (hour, half)
}

// The "9" in "9 to 5 p.m." is the last time before the end that the dial shows it.
pub fn Time.last_before(end: Time, hour: DialHour, minute: Minute) -> Time {
  (morning, evening) = (Time.on_dial(hour, minute, :am), Time.on_dial(hour, minute, :pm))
  if morning.minutes() < end.minutes() <= evening.minutes() { morning } else { evening }
}

pub fn Time.plus(self, minutes: Int) -> Time {
  total = (@minutes() + minutes.floor_mod(minutes_a_day)) % minutes_a_day
  Time { hour: total / 60, minute: total % 60 }
}

fn Time.minutes(self) -> Int { @hour * 60 + @minute }

pub fn Time.written(self, language: Language) -> Text {
  (hour, half) = @dial()
  ending = if half == :am { "a.m." } else { "p.m." }
  match (language, @minute) {
    (:english, 0) => "{hour} {ending}"
    (:english, _) => "{hour}:{@minute.zero_pad(2)} {ending}"
    (:french, 0) => "{@hour}\u{a0}h"
    (:french, _) => "{@hour}\u{a0}h\u{a0}{@minute.zero_pad(2)}"
  }
}
