import server/scenarios
import ./helpers/scenes { signed_in, with_server }

const survey = `{"title":"Price survey","frequency":"monthly","usual_delay_days":5}`

test "a delivery is expected on its usual date until there's news of it" with scenarios {
  with_server(() => {
    bo = signed_in("bo")
    expect bo.put("/sources/prices", survey).status() == 200
    expect bo.get("/sources").json_at("sources.prices") == survey
    expect bo.get("/sources/prices/2027-02").body == `{"status":"expected","date":"2027-03-05"}`

    for news in [
      `{"status":"expected","date":"2027-03-19"}`,
      `{"status":"unknown"}`,
      `{"status":"arrived","date":"2027-03-01"}`,
    ] {
      expect bo.put("/sources/prices/2027-02", news).status() == 200
      expect bo.get("/sources/prices/2027-02").body == news
    }

    expect bo.get("/sources/prices/2027-03").text_at("date") == "2027-04-05"
  })
}

test "news has to be of a real delivery, which can't have arrived in the future" with scenarios {
  with_server(() => {
    bo = signed_in("bo")
    expect bo.put("/sources/prices", survey).status() == 200
    expect bo.put("/sources/wages/2027-02", `{"status":"unknown"}`).status() == 404
    expect bo.put("/sources/prices/2027-Q1", `{"status":"unknown"}`).status() == 404
    expect bo.put("/sources/prices/soon", `{"status":"unknown"}`).status() == 404
    tomorrow = `{"status":"arrived","date":"2027-03-02"}`
    expect bo.put("/sources/prices/2027-02", tomorrow).status() == 400
  })
}

test "today is the date in the office's time zone" with scenarios {
  with_server(settings: ["TIME_ZONE=Pacific/Pago_Pago"], () => {  // It's still Sunday there.
    bo = signed_in("bo")
    expect bo.put("/sources/prices", survey).status() == 200
    monday = `{"status":"arrived","date":"2027-03-01"}`
    expect bo.put("/sources/prices/2027-02", monday).status() == 400
  })
}

test "a source's deliveries are deleted with it" with scenarios {
  with_server(() => {
    bo = signed_in("bo")
    expect bo.put("/sources/prices", survey).status() == 200
    expect bo.put("/sources/prices/2027-02", `{"status":"unknown"}`).status() == 200
    expect bo.delete("/sources/prices").status() == 204
    expect bo.put("/sources/prices", survey).status() == 200
    expect bo.get("/sources/prices/2027-02").text_at("status") == "expected"
  })
}
