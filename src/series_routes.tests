import server/scenarios
import ./helpers/requests { announce, notice }
import ./helpers/scenes { cpi, gdp, set_up_office, signed_in, with_server }

test "a series can only name sources and series that exist" with scenarios {
  with_server(() => {
    bo = signed_in("bo")
    expect bo.put("/series/cpi", cpi).text_at("field") == "tasks[0].inputs[0].source"
    expect bo.put("/series/gdp", gdp).text_at("field") == "depends_on[0].series"
    expect bo.get("/series").json_at("series") == `{}`
  })
}

test "a series that makes no sense is refused" with scenarios {
  with_server(() => {
    set_up_office()
    bo = signed_in("bo")
    for (was, is_now, status) in [
      (`"2027-02"`, `"2017-02"`, 400),
      (`"2027-02"`, `"2027-02","last_period":"2027-01"`, 400),
      (`"2027-02"`, `"2027-02","last_period":"2027-Q4"`, 400),
      (`"name":"write"`, `"name":"compile"`, 400),
      (`"Consumer prices"`, `" "`, 400),
      (`"tasks"`, `"depends_on":[{"series":"cpi"}],"tasks"`, 409),
      (`"tasks"`, `"depends_on":[{"series":"gdp"}],"tasks"`, 409),
      (`"tasks"`, `"depends_on":[{"series":"gdp","lag_months":12}],"tasks"`, 200),
    ] {
      expect bo.put("/series/cpi", cpi.replace(was, is_now)).status() == status
    }
  })
}

test "what a series uses can't be deleted" with scenarios {
  with_server(() => {
    set_up_office()
    bo = signed_in("bo")
    expect bo.delete("/sources/prices").text_at("error") == "in_use"
    expect bo.delete("/series/cpi").text_at("error") == "in_use"
    for path in ["/series/gdp", "/series/cpi", "/sources/prices"] {
      expect bo.delete(path).status() == 204
    }
  })
}

test "a change to a series can't undercut its announced dates" with scenarios {
  with_server(() => {
    set_up_office()
    bo = signed_in("bo")
    dates = [notice("cpi/2027-02", "2027-03-11"), notice("cpi/2027-03", "2027-04-09")]
    expect announce(dates).status() == 201

    ended = cpi.replace(`"tasks"`, `"last_period":"2027-02","tasks"`)
    expect bo.put("/series/cpi", ended).text_at("error") == "announced"
    expect bo.put("/series/cpi", cpi.replace("2027-02", "2027-01")).text_at("error") == "announced"
    expect bo.delete("/series/gdp").status() == 204
    expect bo.delete("/series/cpi").text_at("error") == "announced"

    expect bo.put("/series/wages", cpi).status() == 200
    fed = cpi.replace(`"tasks"`, `"depends_on":[{"series":"wages"}],"tasks"`)
    expect bo.put("/series/cpi", fed).text_at("error") == "out_of_order"

    expect announce([notice("cpi/2027-03", none, "The series has ended.")]).status() == 201
    expect bo.put("/series/cpi", ended).status() == 200
  })
}
