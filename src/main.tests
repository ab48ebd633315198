// Tests of the whole server: who may do what, races, crashes, and searches for a bad request.
import tasks
import server/access_test { Customer }
import server/request_search
import server/scenarios { anonymous, becomes_true, day, move_clock }
import server/two_worlds
import ./helpers/requests {
  announce, finish_tasks, get_ready, notice, save_draft, send_approval, write_draft,
}
import ./helpers/scenes { cpi, set_up_office, signed_in, with_server }

test "the public can use only the public routes, and only the chief the chief's" with scenarios {
  with_server(() => {
    set_up_office()
    release = "/releases/cpi/2027-02"
    for (method, path, is_chiefs) in [
      ("GET", "/people", false),
      ("PUT", "/people/bo", false),
      ("DELETE", "/people/bo", false),
      ("GET", "/absences", false),
      ("POST", "/absences", false),
      ("DELETE", "/absences/1", false),
      ("GET", "/sources", false),
      ("PUT", "/sources/prices", false),
      ("DELETE", "/sources/prices", false),
      ("GET", "/sources/prices/2027-02", false),
      ("PUT", "/sources/prices/2027-02", false),
      ("GET", "/series", false),
      ("PUT", "/series/cpi", false),
      ("DELETE", "/series/gdp", false),
      ("GET", "/plan", false),
      ("GET", "/plan/rota", false),
      ("GET", "/plan/offers", false),
      ("GET", "/plan/notices", false),
      ("PUT", "{release}/tasks/write", false),
      ("GET", "{release}/draft", false),
      ("PUT", "{release}/draft", false),
      ("POST", "{release}/approval", true),
      ("DELETE", "{release}/approval", true),
      ("POST", "/announcements", true),
    ] {
      expect anonymous().call(method, path, "").status() == 401
      expect (signed_in("cy").call(method, path, "").status() == 403) == is_chiefs
    }
  })
}

// This runs in two worlds, and fails if a guest is sent anything different by any route.
test "the public can't tell what the office has planned, written or approved" with scenarios {
  set_time_limit(3m)
  two_worlds.run(
    scene => with_server(scene),
    worlds => {
      set_up_office()
      expect announce([notice("cpi/2027-02", "2027-03-11")]).status() == 201
      bo = signed_in("bo")
      _ = worlds.secretly(owner: bo, outsiders: [anonymous()], () => {
        get_ready("cpi/2027-02")
        _ = bo.post("/absences", `{"person":"bo","from":"2027-03-08","through":"2027-03-12"}`)
        bo.put("/sources/prices/2027-03", `{"status":"unknown"}`)
      })

      worlds.also_get(["/calendar/cpi/2027-02", "/bulletins/cpi/2027-02", "/calendar/cpi/2027-03"])
    },
  )
}

test "when a rewrite races an approval, only one of them happens" with scenarios {
  with_server(() => {
    set_up_office()
    finish_tasks("cpi/2027-02")
    revision = write_draft("cpi/2027-02", "Prices rose")
    path = "/releases/cpi/2027-02/draft"
    (approval, rewrite) = simulate(
      only: [],
      () => tasks.all(
        () => send_approval("cpi/2027-02", revision).status(),
        () => save_draft("cy", "cpi/2027-02", "Prices fell", revision).status(),
      ),
    )

    draft = signed_in("cy").get(path)
    if approval == 204 {
      expect rewrite == 409 and draft.text_at("bulletin.headline") == "Prices rose"
    } else {
      expect approval == 409 and rewrite == 200 and not draft.contains("approved_at")
    }
  })
}

test "two announcements at once can't promise the same hours" with scenarios {
  with_server(() => {
    set_up_office()
    expect signed_in("bo").put("/series/wages", cpi).status() == 200
    names = ["cpi/2027-02", "wages/2027-02"]
    statuses = simulate(only: [], () => {
      tasks.map_index(2, at => announce([notice(names[at], "2027-03-11")]).status())
    })

    expect statuses.sorted() == [201, 409]
  })
}

test "whatever fails, notices are published together and once" with scenarios {
  with_server(() => {
    set_up_office()
    both = [notice("cpi/2027-02", "2027-03-11"), notice("cpi/2027-03", "2027-04-09")]
    reply = simulate(() => announce(both))
    published = anonymous().get("/calendar").int_at("releases.size")
    expect published == 2 or (published == 0 and reply.end is not :status(201))

    expect announce(both).status() == if published == 0 { 201 } else { 409 }
    expect anonymous().get("/calendar/cpi/2027-03").int_at("history.size") == 1
  })
}

test "whatever fails on the day, the bulletins open in order" with scenarios {
  with_server(() => {
    set_up_office()
    names = ["cpi/2027-02", "cpi/2027-03"]
    expect announce(names.map(name => notice(name, "2027-04-20"))).status() == 201
    for name in names { get_ready(name) }
    simulate(() => {
      move_clock(day * 50)
      scenarios.wait(5s)
    })

    expect becomes_true(2m, () => anonymous().get("/bulletins").int_at("bulletins.size") == 2)
    newest = anonymous().get("/bulletins")
    expect newest.text_at("bulletins.0.period") == "2027-03"
  })
}

// The search replays parts of this with other values and in other orders.
fn busy_office(_name: Str) -> Customer {
  (ann, bo) = (signed_in("ann"), signed_in("bo"))
  if bo.get("/series").json_at("series") == `{}` {
    set_up_office()
    _ = bo.post("/absences", `{"person":"cy","from":"2027-03-08","through":"2027-03-12"}`)
    _ = bo.put("/sources/prices/2027-02", `{"status":"arrived","date":"2027-03-01"}`)
    settings = `"margin_days":3,"regular_day":{"day":20,"months_after":1},"tasks"`
    _ = bo.put("/series/cpi", cpi.replace(`"tasks"`, settings))
    _ = bo.get("/plan/offers?through=2027-04-20")
    get_ready("cpi/2027-02")
    _ = announce([notice("cpi/2027-02", "2027-03-03"), notice("cpi/2027-03", "2027-04-09")])
    _ = announce([notice("cpi/2027-02", "2027-03-02", "It's ready.")])
    _ = save_draft("cy", "cpi/2027-03", "Prices fell", write_draft("cpi/2027-03", "Prices rose"))
    get_ready("cpi/2027-03")
    _ = ann.delete("/releases/cpi/2027-03/approval")
  }

  Customer { people: [ann, bo] }
}

// This fails if a request breaks a rule in state.stet, causes a panic or gets a 500.
test "no sequence of requests breaks a rule" (seed: request_search.Seed) with scenarios {
  set_time_limit(5m)
  request_search.run(scene => with_server(scene), seed, busy_office)
}
