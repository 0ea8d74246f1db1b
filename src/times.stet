// The times that callers send. None is ever compared with the server's clock.
import time

// Seconds since 1970, in the years 2000 to 2099.
pub type Time = Int where 946_684_800 <= it < 4_102_444_800

// Reads exactly `YYYY-MM-DDTHH:MM:SSZ`.
pub fn parse(sent: Str) -> Time? {
  moment = try time.parse(sent)
  at = try Time.of(moment.seconds())

  // RFC 3339 has other spellings, with offsets, fractions, leap seconds and lower case. Refusing
  // them all also means that a time is always shown as it was sent.
  if format(at) == sent { at } else { none }
}

pub fn format(at: Time) -> Text { time.Timestamp.of(Moment.from_seconds(at)).format_fixed(0) }
