fn period(text: Str) -> Period { Period.read(text) else panic("that's a period") }

fn made_from(text: Str, frequency: Frequency, lag: Lag) -> Text {
  period(text).made_from(frequency.months, lag).map(each_one => "{each_one}").join(" ")
}

test "a period prints as it was written" {
  text = each("2027-01", "2027-12", "2027-Q1", "2027-Q4", "2027", "1900-01", "2999")
  expect "{period(text)}" == text
}

test "other spellings are refused" {
  text = each("", "27", "2027-", "2027-3", "2027-00", "2027-13", "2027-Q0", "2027-Q5", "2027-+3")
  expect Period.read(text) is none
  expect Period.read(each("2027-q1", "2027-03-01", "1899", "3000", "+027")) is none
}

test "periods follow each other across a new year" {
  expect period("2026-12").next() == period("2027-01")
  expect period("2027-Q1").previous() == period("2026-Q4")
  expect "{period("2026-Q4").day_after()}" == "2027-01-01"
  expect "{period("2028-02").day_after()}" == "2028-03-01"
}

test "a long period is made from every short one in it" {
  expect made_from("2027-Q1", :monthly, 0) == "2027-01 2027-02 2027-03"
  expect made_from("2027-Q1", :monthly, 1) == "2026-12 2027-01 2027-02"
  expect made_from("2027", :quarterly, 0) == "2027-Q1 2027-Q2 2027-Q3 2027-Q4"
  expect made_from("2027", :quarterly, 1) == "2026-Q4 2027-Q1 2027-Q2 2027-Q3"
}

test "a short period is made from the latest long one that has ended" {
  expect made_from("2027-02", :quarterly, 0) == "2026-Q4"
  expect made_from("2027-03", :quarterly, 0) == "2027-Q1"
  expect made_from("2027-03", :yearly, 12) == "2025"
  expect made_from("2027-03", :monthly, 0) == "2027-03"
}
