import server/scenarios { wait }
import ./scenes { announce, notice, set_up_office, signed_in, with_server }

// February's prices could come out on the 11th, and are promised for the 18th.
fn promise_with_a_spare_week() {
  set_up_office()
  expect announce([notice("cpi/2027-02", "2027-03-18")]).status() == 201
}

fn expect_survey_on(date: Str) {
  news = "\{\"status\":\"expected\",\"date\":\"{date}\"}"
  expect signed_in("bo").put("/sources/prices/2027-02", news).status() == 200
}

fn drafted_reason() -> Text {
  signed_in("bo").get("/plan/notices").text_at("notices.0.reason")
}

test "a revised plan that keeps every promise becomes the agreed one" with scenarios {
  with_server(() => {
    promise_with_a_spare_week()
    expect_survey_on("2027-03-12")
    wait(61m, jumps: 10)

    // The office had made up for the survey, so it's this that breaks the promise.
    leave = `{"person":"ann","from":"2027-03-17","through":"2027-03-17"}`
    expect signed_in("ann").post("/absences", leave).status() == 201
    expect drafted_reason() == "More time is needed to prepare it."
  })
}

test "one that breaks a promise doesn't" with scenarios {
  with_server(() => {
    promise_with_a_spare_week()
    agreed_rows = scenarios.stored_rows("agreed")
    expect_survey_on("2028-03-12")
    wait(61m, jumps: 10)
    expect scenarios.stored_rows("agreed") == agreed_rows
    expect drafted_reason() == "The data from Price survey for 2027-02 is late."
  })
}
