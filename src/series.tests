import ./helpers/scenes { release }

fn with_series(edit state: State, name: Str, first: Str, depends_on: Str) {
  text = """
    \{"title":"T","first_period":"{first}","depends_on":{depends_on},
    "tasks":[\{"name":"all","skill":"any","hours":1}]}
    """
  state.series.put(name, json.decode<Series>(text))
}

fn needed_by(state: State, id: Str) -> Text {
  prerequisites(state, release(id)).map(it => "{it.series}/{it.period}").join(" ")
}

test "a release depends on the one before it, and on those that it's made from" {
  var state = State()
  with_series(edit state, "cpi", "2027-02", `[{"series":"gdp","lag_months":6}]`)
  with_series(edit state, "gdp", "2027-Q1", `[{"series":"cpi"}]`)

  expect needed_by(state, "cpi/2027-02") == ""
  expect needed_by(state, "gdp/2027-Q1") == "cpi/2027-02 cpi/2027-03"
  expect needed_by(state, "gdp/2027-Q2") == "gdp/2027-Q1 cpi/2027-04 cpi/2027-05 cpi/2027-06"
  expect needed_by(state, "cpi/2027-08") == "cpi/2027-07"
  expect needed_by(state, "cpi/2027-09") == "cpi/2027-08 gdp/2027-Q1"
}

test "a series that has ended holds up nothing later" {
  var state = State()
  with_series(edit state, "cpi", "2027-01", "[]")
  with_series(edit state, "gdp", "2027-Q1", `[{"series":"cpi"}]`)
  expect state.series.update("cpi", series => series.last_period = series.first_period)
  expect needed_by(state, "gdp/2027-Q1") == "cpi/2027-01"
}

test "only a circle with no lag in it is refused" {
  var state = State()
  with_series(edit state, "a", "2027", `[{"series":"b"}]`)
  with_series(edit state, "b", "2027", `[{"series":"a","lag_months":1}]`)
  expect in_order_of_dependency(state) == some(["b", "a"])
  with_series(edit state, "b", "2027", `[{"series":"a"}]`)
  expect in_order_of_dependency(state) is none
}
