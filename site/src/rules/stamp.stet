// Reads the time that a forum prints beside a post, such as "Fri Jan 08, 2027 6:12 am".
import time
import unicode

pub type Month = Int where 1 <= it <= 12
pub type DayOfMonth = Int where 1 <= it <= 31
pub type Weekday = Int where 1 <= it <= 7  // Monday is 1.
pub type SecondOfDay = Int where 0 <= it < 86_400

pub type DayForm =
  | dated(year: Int?, month: Month, day: DayOfMonth)
  // Whether 3/4/2027 is in March or April depends on the thread's other dates.
  | numbered(first: DayOfMonth, second: DayOfMonth, year: Int)
  | days_ago(Int)
  | weekday(Weekday)

// One of a numbered date's first two numbers has to be a month.
pub type Day = DayForm where it is not :numbered(13..=31, 13..=31, _)

// A stamp with neither a day nor a clock is undated.
pub type Stamp = written(day: Day?, clock: SecondOfDay?) | ago(Duration) | exact(Moment)

const weekdays = ["monday", "tuesday", "wednesday", "thursday", "friday", "saturday", "sunday"]
const fillers = ["at", "on", "posted", "-", "utc", "gmt", "est", "cst", "mst", "pst"]
const hedges = ["about", "over", "almost", "less", "than"]

// Returns none unless all of the text is a time, so that a sentence isn't taken for one.
pub fn read_stamp(text: Str) -> Stamp? {
  // It's read whole first, since the "JAN" in "6:12 JAN 8" looks like a zone.
  if read_whole(text) is some(stamp) { return stamp }
  read_whole(try without_zone(text))
}

fn read_whole(text: Str) -> Stamp? {
  if time.parse(text.trim()) is some(moment) { return :exact(moment) }

  var words = unicode.words(text.lower_ascii().replace(",", " ")).map(word => Text(word))
  weekday = words.filter_map(word => read_weekday(word)).first()
  words.retain(word => not fillers.has(word) and read_weekday(word) is none)
  if read_age(words) is some(age) { return :ago(age) }

  clock = take_clock(edit words)
  if words.is_empty() { return :written(weekday, try clock) }
  :written(try read_day(words), clock)
}

// A weekday doesn't count, since sentences often end with one and a time.
pub fn Stamp.has_day_and_clock(self) -> Bool {
  self is :written(some(_), some(_)) | :exact(_) and self is not :written(some(:weekday(_)), _)
}

// Takes out the zone's name that follows a time of day. It's none if there isn't one.
fn without_zone(text: Str) -> Text? {
  var words = unicode.words(text.replace(",", " ")).map(word => Text(word))
  at = end_of_clock(words, try words.find_where(word => word.has(':')))
  if not is_zone(try words.get(at)) { return none }
  is_offset_apart = words[at] is "UTC" | "GMT"
    and words.get(at + 1) is some(next)
    and has_offset("{words[at]}{next}")
  words.remove_range(at, if is_offset_apart { at + 2 } else { at + 1 })
  words.join(" ")
}

fn is_zone(word: Str) -> Bool {
  is_name = 2 <= word.size <= 5 and word.bytes.all(c => c is 'A'..='Z')
  (is_name and word is not "AM" | "PM") or has_offset(word)
}

// Such as "UTC+1", "GMT-0700" or "UTC+05:30".
fn has_offset(zone: Str) -> Bool {
  ["UTC+", "UTC-", "UTC−", "GMT+", "GMT-", "GMT−"].any(
    prefix => zone.strip_prefix(prefix)?.replace(":", "").parse_digits(10) is not none
  )
}

fn read_weekday(word: Str) -> Day? {
  :weekday((try weekdays.find_where(name => abbreviates(word, name))) + 1)
}

fn abbreviates(word: Str, name: Str) -> Bool {
  word.size >= 3 and name.starts_with(word.trim_suffix("."))
}

fn number_in(word: Str, low: Int, high: Int) -> Int? {
  number = try word.parse_digits(10)
  if low <= number <= high { number } else { none }
}

fn read_age(words: [Text]) -> Duration? {
  match words.filter(word => not hedges.has(word)) {
    ["just", "now"] | ["moments", "ago"] | ["a", "moment", "ago"] => 0s
    ["a", "few", "seconds", "ago"] => 0s
    [amount, unit, "ago"] => age_of(amount, unit)
    [joined, "ago"] => {
      unit = joined.trim_start_chars(ascii_set("0123456789"))
      age_of(joined.trim_suffix(unit), unit)
    }
    else => none
  }
}

fn age_of(amount: Str, unit: Str) -> Duration? {
  count = if amount is "a" | "an" { 1 } else { try number_in(amount, 0, 999) }
  singular = if unit == "s" { unit } else { unit.trim_suffix(".").trim_suffix("s") }
  (try length_of(singular)) * count
}

table length_of(unit: Str) -> Duration? {
  "second" or "sec" or "s" => 1s
  "minute" or "min" or "m" => 1m
  "hour" or "hr" or "h"    => 1h
  "day" or "d"             => 24h
  "week" or "w"            => 168h
  "month" or "mo"          => 720h
  "year" or "yr" or "y"    => 8760h
  else                     => none
}

// Removes a time of day from the words, with the "am" or "pm" that follows it.
fn take_clock(edit words: List<Text>) -> SecondOfDay? {
  at = try words.find_where(word => word.has(':'))
  end = end_of_clock(words, at)
  clock = try read_clock(words[at..end].join("").replace(".", ""))
  words.remove_range(at, end)
  clock
}

fn end_of_clock(words: [Text], at: Int) -> Int {
  next = words.get(at + 1)?.lower_ascii()
  if next is some("am" | "pm" | "a.m." | "p.m.") { at + 2 } else { at + 1 }
}

fn read_clock(text: Str) -> SecondOfDay? {
  digits = text.trim_suffix("am").trim_suffix("pm")
  (hours, minutes, seconds) = match digits.split(':').list() {
    [hours, minutes] => (hours, minutes, "00")
    [hours, minutes, seconds] => (hours, minutes, seconds)
    else => return none
  }

  hour = if digits.size == text.size {
    try number_in(hours, 0, 23)
  } else {
    (try number_in(hours, 1, 12)) % 12 + (if text.ends_with("pm") { 12 } else { 0 })
  }

  if minutes.size != 2 { return none }
  hour * 3600 + (try number_in(minutes, 0, 59)) * 60 + (try number_in(seconds, 0, 59))
}

fn read_day(words: [Text]) -> Day? {
  match words {
    ["today"] => :days_ago(0)
    ["yesterday"] => :days_ago(1)
    [digits] => read_numbered_day(digits)
    [first, second] => read_named_day(first, second, none)
    [first, second, year] => read_named_day(first, second, try number_in(year, 1900, 2999))
    else => none
  }
}

// The month's name may come before the day or after it.
fn read_named_day(first: Str, second: Str, year: Int?) -> Day? {
  (name, ordinal) = if read_month(first) is none { (second, first) } else { (first, second) }
  day = try number_in(ordinal.trim_end_chars(ascii_set("stndrh.")), 1, 31)
  :dated(year, try read_month(name), day)
}

fn read_month(word: Str) -> Int? {
  (try time.month_names.find_where(name => abbreviates(word, name.lower_ascii()))) + 1
}

fn read_numbered_day(text: Str) -> Day? {
  [first, second, third] = text.split_in(ascii_set("-/.")) else return none
  if number_in(first, 1900, 2999) is some(year) {
    return :dated(year, try number_in(second, 1, 12), try number_in(third, 1, 31))
  }

  year = if third.size == 2 {
    2000 + (try number_in(third, 0, 99))
  } else {
    try number_in(third, 1900, 2999)
  }

  if text.has('.') {
    return :dated(year, try number_in(second, 1, 12), try number_in(first, 1, 31))
  }

  (a, b) = (try number_in(first, 1, 31), try number_in(second, 1, 31))
  if min(a, b) > 12 { none } else { :numbered(a, b, year) }
}
