// The month, quarter or year that some figures describe.
import time { Date }

pub table Frequency | months: Int {
  monthly           | 1
  quarterly         | 3
  yearly            | 12
}

// Months are counted from January of the year 0. The range leaves room to look years back or ahead
// from any period that `Period.read` accepts.
type MonthCount = Int where 1000 * 12 <= it <= 9000 * 12

// `end` is the month after the period, so periods are ordered by when they end.
pub data Period is Ordered { end: MonthCount, months: Int }
  where (months == 1 or months == 3 or months == 12) and end % months == 0

// How many months earlier than a bulletin's own period one of its inputs is.
pub type Lag = Int where 0 <= it <= 60

pub Period is Shown {
  fn text(self) -> Text {
    (year, month) = ((@end - 1) / 12, (@end - 1) % 12 + 1)
    match @months {
      1 => "{year}-{month.zero_pad(2)}"
      3 => "{year}-Q{month / 3}"
      else => "{year}"
    }
  }
}

pub Period is FromText {
  misfit = "must be a month, a quarter or a year, as in 2027-03, 2027-Q1 or 2027"

  fn read(text: Str) -> Period? {
    (year_text, rest) = text.cut('-')
    year = try number_in(year_text, 4, 1900, 2999)
    part = rest else return Period { end: year * 12 + 12, months: 12 }
    if part.strip_prefix("Q") is some(quarter) {
      return Period { end: year * 12 + 3 * (try number_in(quarter, 1, 1, 4)), months: 3 }
    }

    Period { end: year * 12 + (try number_in(part, 2, 1, 12)), months: 1 }
  }
}

fn number_in(text: Str, digits: Int, low: Int, high: Int) -> Int? {
  claim if result is some(number) { low <= number <= high }

  if text.size != digits or not text.bytes.all(byte => byte.is_digit()) { return none }
  number = try text.to_int()
  if low <= number <= high { number } else { none }
}

pub fn month_of(date: Date) -> Int { date.year * 12 + date.month - 1 }

pub fn Period.next(self) -> Period { Period { end: @end + @months, months: @months } }

pub fn Period.previous(self) -> Period { Period { end: @end - @months, months: @months } }

pub spec fn Period.day_number_after(self) -> Int {
  Date { year: @end / 12, month: @end % 12 + 1, day: 1 }.day_number()
}

// The first day on which the period is over.
pub fn Period.day_after(self) -> Date {
  claim result.day_number() == @day_number_after()

  Date.of(@end / 12, @end % 12 + 1, 1) else panic("every month has a first day")
}

// Figures for this period need the periods of an input that end within it, once it's moved back by
// `lag`. If none does, they need the last one that ended before.
pub spec fn Period.needs(self, input: Period, lag: Int) -> Bool {
  (start, end) = (@end - @months - lag, @end - lag)
  start < input.end <= end or input.end <= end < input.end + input.months
}

// The periods of an input, each `months` long, that figures for this period are made from.
pub fn Period.made_from(self, months: Int, lag: Lag) -> List<Period> {
  require months == 1 or months == 3 or months == 12
  claim every input: Period {
    result.has(input) == (input.months == months and @needs(input, lag))
  }

  // Figures are always made from something, and never from a period that isn't over.
  claim not result.is_empty() and every input in result { input.end <= @end }

  last_end = (@end - lag) / months * months
  count = max(1, @months / months)
  List.filled_by(count, at => Period { end: last_end - (count - 1 - at) * months, months })
}
