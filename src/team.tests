import server/scenarios { anonymous }
import ./helpers/scenes { signed_in, with_server }

test "a person works eight hours on weekdays unless they say otherwise" with scenarios {
  with_server(() => {
    bo = signed_in("bo")
    expect bo.put("/people/bo", `{"skills":["prices"]}`).json_at("hours") == "[8,8,8,8,8,0,0]"
    expect bo.put("/people/bo", `{"skills":[],"hours":[4,4,4,4,0,0,0]}`).int_at("hours.0") == 4
    expect bo.put("/people/bo", `{"skills":[],"hours":[9,8,8,8,8,0,0]}`).status() == 400
    expect bo.put("/people/bo", `{"skills":["Not a name"]}`).status() == 400
  })
}

test "only the office can change the team" with scenarios {
  with_server(() => {
    expect signed_in("ann").put("/people/bo", `{"skills":[]}`).status() == 200
    expect signed_in("eve").put("/people/bo", `{"skills":[]}`).status() == 401
    expect anonymous().put("/people/bo", `{"skills":[]}`).status() == 401
  })
}

test "an absence is for someone on the team, or for the whole office" with scenarios {
  with_server(() => {
    bo = signed_in("bo")
    leave = `{"person":"bo","from":"2027-03-08","through":"2027-03-12"}`
    expect bo.post("/absences", leave).text_at("field") == "person"
    expect bo.put("/people/bo", `{"skills":[]}`).status() == 200
    id = bo.post("/absences", leave).text_at("id")
    expect bo.get("/absences").json_at("absences.{id}") == leave

    expect bo.post("/absences", `{"from":"2027-03-26","through":"2027-03-26"}`).status() == 201
    expect bo.post("/absences", `{"from":"2027-03-26","through":"2027-03-25"}`).status() == 400

    expect bo.delete("/absences/{id}").status() == 204
    expect bo.delete("/absences/{id}").status() == 404
  })
}

test "someone who leaves the team takes only their own absences with them" with scenarios {
  with_server(() => {
    bo = signed_in("bo")
    expect bo.put("/people/bo", `{"skills":[]}`).status() == 200
    leave = bo.post("/absences", `{"person":"bo","from":"2027-03-08","through":"2027-03-12"}`)
    holiday = bo.post("/absences", `{"from":"2027-03-26","through":"2027-03-26"}`)

    expect bo.delete("/people/bo").status() == 204
    expect bo.get("/people").json_at("people") == `{}`
    left = bo.get("/absences")
    expect left.contains(holiday.text_at("id")) and not left.contains(leave.text_at("id"))
  })
}
