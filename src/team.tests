import server/scenarios { anonymous }
import ./scenes { signed_in, with_server }

test "a person works eight hours on weekdays unless they say otherwise" with scenarios {
  with_server(() => {
    bo = signed_in("bo")
    expect bo.put("/people/bo", `{"skills":["prices"]}`).json_at("hours") == "[8,8,8,8,8,0,0]"
    expect bo.put("/people/bo", `{"skills":[],"hours":[4,4,4,4,0,0,0]}`).int_at("hours.0") == 4
    expect bo.put("/people/bo", `{"skills":[],"hours":[9,8,8,8,8,0,0]}`).status() == 400
    expect bo.put("/people/bo", `{"skills":["Not a name"]}`).status() == 400
  })
}

test "only the office can change the team" with scenarios {
  with_server(() => {
    expect signed_in("ann").put("/people/bo", `{"skills":[]}`).status() == 200
    expect signed_in("eve").put("/people/bo", `{"skills":[]}`).status() == 401
    expect anonymous().put("/people/bo", `{"skills":[]}`).status() == 401
  })
}
