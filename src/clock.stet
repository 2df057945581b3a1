// Times on the hotel's wall clock. The records name no zone, so each is kept as if it were UTC.
import time

// When one hotel day ends and the next begins.
pub type Cutoff = time.TimeOfDay where it.hour < 12, "must be before noon"

// The hotel day that's being closed. It lasts 24 hours, from the cutoff on its date.
pub data Hours { start: Moment }

pub fn Hours.end(self) -> Moment { @start + 24h }

pub fn Hours.has(self, at: Moment) -> Bool { @start <= at < @end() }

pub fn Hours.date(self) -> time.Date { time.date(@start) }

pub fn Hours.cutoff(self) -> time.TimeOfDay { time.time_of_day(@start) }

// Whether this day's audit has a charge. The hotel day that billing gave it overrides its time.
pub fn Hours.has_charge(self, at: Moment, hotel_day: time.Date?) -> Bool {
  if hotel_day is some(date) { date == @date() } else { @has(at) }
}

// With one cutoff, a charge counts in exactly one hotel day.
pub proof fn a_charge_counts_once(at: Moment, hotel_day: time.Date?, cutoff: time.TimeOfDay) {
  // This covers the years 1 to 9999.
  require -62_135_596_800 <= at.seconds() < 253_402_300_800

  spec own_day = hotel_day else time.date(at - 1ms * cutoff.ms_since_midnight())
  claim every audited: time.Date {
    Hours { start: audited.at(cutoff) }.has_charge(at, hotel_day) == (audited == own_day)
  }
}

// The midnight that this day's night runs through.
pub fn Hours.midnight(self) -> Moment {
  // This covers any date of four digits.
  claim if @start.seconds().abs() < 300_000_000_000 {
    @start < result <= @start + 24h and result.micros().floor_mod(86_400_000_000) == 0
  }

  @start.round_down(24h) + 24h
}

// A time of day is enough within these hours. Any other gets its date, as in "Jan 8 11:00".
pub fn Hours.show(self, at: Moment) -> Text {
  if @has(at) { return hour_and_minute(at) }
  date = time.date(at)
  "{time.month_names[date.month - 1].first_bytes(3)} {date.day} {hour_and_minute(at)}"
}

pub fn hour_and_minute(at: Moment) -> Text {
  of_day = time.time_of_day(at)
  "{of_day.hour.zero_pad(2)}:{of_day.minute.zero_pad(2)}"
}

pub fn in_full(at: Moment) -> Text { "{time.date(at)} {hour_and_minute(at)}" }

// Reads a time such as "2027-01-07 14:30".
pub fn parse(text: Str) -> Moment? {
  (date, of_day) = text.cut(' ')
  (try time.Date.parse(date)).at(try time.TimeOfDay.parse(try of_day))
}

// Reads a time in full, or as the first HH:MM from `earliest` on.
pub fn parse_from(earliest: Moment, text: Str) -> Moment? {
  if text.size != "HH:MM".size { return parse(text) }
  at = time.date(earliest).at(try time.TimeOfDay.parse(text))
  if at < earliest { at + 24h } else { at }
}

expect parse("2027-01-07 14:30").map(at => in_full(at)) == "2027-01-07 14:30"
expect parse("2027-01-07 14:30:59").map(at => in_full(at)) == "2027-01-07 14:30"
expect parse(each("", "14:30", "2027-01-07", "2027-02-30 10:00", "2027-01-07 25:00")) is none
