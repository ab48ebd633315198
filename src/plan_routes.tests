import server/scenarios { anonymous, day, move_clock }
import ./helpers/replies { plan, planned, work_on }
import ./helpers/requests { add_series, report }
import ./helpers/scenes {
  closes_at_six, march_date, set_up_office, signed_in, with_server, with_utc_office,
}

test "the plan follows the data, the tasks and the bulletins that feed each other" with scenarios {
  with_server(() => {
    set_up_office()

    // The survey is due on Friday the 5th. Bo compiles on Monday and Tuesday, and Ann writes.
    plan = signed_in("cy").get("/plan")
    expect plan.text_at("releases.0.date") == "2027-03-11"
    expect plan.json_at("releases.0.tasks.1")
      == `{"name":"write","hours_left":8,"person":"ann","from":"2027-03-10","through":"2027-03-10"}`
    expect planned("cpi/2027-03") == "2027-04-09" and planned("gdp/2027-Q1") == "2027-04-16"
    expect plan.int_at("releases.size") == 13 + 4

    rota = signed_in("cy").get("/plan/rota")
    expect rota.text_at("days.0.date") == "2027-03-08" and rota.text_at("days.0.person") == "bo"
    expect rota.json_at("days.0.work")
      == `[{"series":"cpi","period":"2027-02","task":"compile","hours":8}]`
    expect anonymous().get(each("/plan", "/plan/rota")).status() == 401
  })
}

test "the plan allows for absences, holidays and short days" with scenarios {
  with_server(() => {
    set_up_office()
    bo = signed_in("bo")
    _ = bo.post("/absences", `{"person":"bo","from":"1990-01-01","through":"2027-03-08"}`)
    expect planned("cpi/2027-02") == "2027-03-12"
    _ = bo.post("/absences", `{"from":"2027-03-12","through":"2027-03-12"}`)
    expect planned("cpi/2027-02") == "2027-03-15"
    _ = bo.put("/people/ann", `{"skills":["writing"],"hours":[4,4,4,4,4,0,0]}`)
    expect planned("cpi/2027-02") == "2027-03-16"
    _ = bo.post("/absences", `{"person":"ann","from":"2027-03-01","through":"9999-12-31"}`)
    expect planned("cpi/2027-02") == "Its work doesn't fit in the next three years."
  })
}

test "data can be used on the day it arrives, but not while it's overdue" with scenarios {
  with_server(closes_at_six, () => {
    set_up_office()
    bo = signed_in("bo")
    move_clock(day * 8)  // Tuesday the 9th
    expect planned("cpi/2027-02") == "2027-03-15"
    expect bo.get("/plan").json_at("releases.0.tasks.0.waits_for.is_overdue") == "true"

    _ = bo.put("/sources/prices/2027-02", `{"status":"arrived","date":"2027-03-09"}`)
    expect planned("cpi/2027-02") == "2027-03-12"
    move_clock(13h)  // At ten at night, there's no time for a day's work.
    expect planned("cpi/2027-02") == "2027-03-15"
  })
}

test "no date is offered without the data or the skill" with scenarios {
  with_server(() => {
    set_up_office()
    bo = signed_in("bo")
    _ = bo.put("/sources/prices/2027-03", `{"status":"unknown"}`)
    expect planned("cpi/2027-02") == "2027-03-11"
    expect planned("cpi/2027-03") == "The task compile needs data that has no expected date."
    expect planned("gdp/2027-Q1") == "It depends on cpi/2027-03, which has no date."
    _ = bo.delete("/people/ann")
    expect planned("cpi/2027-02") == "Nobody has the skill for the task write."
  })
}

test "work doesn't wait for a release that it depends on only through a finished one"
    with scenarios {
  with_utc_office(["bo", "cy"], () => {
    add_series("a", [40])
    add_series("b", [8], depends_on: ["a"])
    add_series("c", [8], depends_on: ["b"])
    report("bo", "b", worked: 0, left: 0)
    expect work_on(1) == ["bo a 8", "cy c 8"]
    expect plan().map(it => (it.status, it.release_day()))
      == List.filled(3, ("proposed", march_date(8)))
  })
}
