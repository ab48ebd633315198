import random
import tasks
import server/scenarios { anonymous }
import ./helpers/replies { planned }
import ./helpers/requests { finish_tasks, get_ready, save_draft, send_approval, write_draft }
import ./helpers/scenes { cpi, gdp, set_up_office, signed_in, with_server }

const draft_path = "/releases/cpi/2027-02/draft"
const approval_path = "/releases/cpi/2027-02/approval"

test "the chief approves only finished work, and only the words that they saw" with scenarios {
  with_server(() => {
    set_up_office()
    expect send_approval("cpi/2027-02", "none").status() == 404
    first = write_draft("cpi/2027-02", "Prices rose")
    expect send_approval("cpi/2027-02", first).text_at("error") == "unfinished"

    finish_tasks("cpi/2027-02")
    second = write_draft("cpi/2027-02", "Prices fell")
    expect send_approval("cpi/2027-02", first).text_at("error") == "stale"
    expect signed_in("bo").post(approval_path, "\{\"revision\":\"{second}\"}").status() == 403
    expect send_approval("cpi/2027-02", second).status() == 204

    expect signed_in("cy").get(draft_path).text_at("bulletin.headline") == "Prices fell"
    expect signed_in("cy").get("/plan").json_at("releases.0.is_approved") == "true"
    expect anonymous().get(draft_path).status() == 401
  })
}

test "an approved bulletin is closed to changes until the chief reopens it" with scenarios {
  with_server(() => {
    set_up_office()
    bo = signed_in("bo")
    finish_tasks("cpi/2027-02")
    revision = write_draft("cpi/2027-02", "Prices rose")
    expect send_approval("cpi/2027-02", revision).status() == 204

    (rewrite, more_work) = (`{"headline":"H","text":"T"}`, `{"hours_left":8,"hours_today":0}`)
    expect bo.put(draft_path, rewrite).text_at("error") == "approved"
    expect bo.put("/releases/cpi/2027-02/tasks/write", more_work).text_at("error") == "approved"
    expect bo.put("/series/cpi", cpi.replace(`"compile"`, `"weigh"`)).status() == 200
    expect planned("cpi/2027-02") == "2027-03-02"

    expect bo.delete(approval_path).status() == 403
    expect signed_in("ann").delete(approval_path).status() == 204
    expect save_draft("bo", "cpi/2027-02", "H", revision).status() == 200
    expect planned("cpi/2027-02") == "2027-03-10"
  })
}

test "a draft belongs to a release, and is deleted with its series" with scenarios {
  with_server(() => {
    set_up_office()
    bo = signed_in("bo")
    expect bo.put("/releases/cpi/2027-Q1/draft", `{"headline":"H","text":"T"}`).status() == 404
    _ = write_draft("gdp/2027-Q1", "Output grew")
    expect bo.delete("/series/gdp").status() == 204
    expect bo.get("/releases/gdp/2027-Q1/draft").status() == 404
  })
}

test "deleting a series isn't a way around the chief's approval" with scenarios {
  with_server(() => {
    set_up_office()
    bo = signed_in("bo")
    get_ready("gdp/2027-Q1")
    expect bo.delete("/series/gdp").text_at("error") == "approved"
    expect bo.get("/releases/gdp/2027-Q1/draft").contains("approved_at")

    expect signed_in("ann").delete("/releases/gdp/2027-Q1/approval").status() == 204
    expect bo.delete("/series/gdp").status() == 204
  })
}

test "a save has to carry the revision that it replaces" with scenarios {
  with_server(() => {
    set_up_office()
    first = save_draft("bo", "cpi/2027-02", "By Bo", none).text_at("revision")
    expect save_draft("cy", "cpi/2027-02", "By Cy", none).status() == 409
    second = save_draft("cy", "cpi/2027-02", "By Cy", first).text_at("revision")
    for seen in [some(first), none] {
      refusal = save_draft("bo", "cpi/2027-02", "By Bo again", seen)
      expect refusal.status() == 409 and refusal.text_at("error") == "stale"
    }

    draft = signed_in("bo").get(draft_path)
    expect draft.text_at("bulletin.headline") == "By Cy" and draft.text_at("revision") == second
    expect save_draft("bo", "cpi/2027-02", "By Bo again", second).status() == 200
  })
}

// Each person remembers the last draft that they read or wrote. No two saves have the same words.
test "a save succeeds just if its sender has seen the draft, whoever else is saving" (seed: Int)
    with scenarios {
  (people, name) = (["ann", "bo", "cy"], "gdp/2027-Q1")
  var rng = random.new(seed)
  with_server(() => {
    set_up_office()
    var seen = Map<Text, (Text, Text)>(), words: Text? = none
    for round in 0..12 {
      for person in people.filter(_ => rng.chance(0.4)) {
        draft = signed_in(person).get("/releases/{name}/draft")
        _ = seen.swap_remove(person)
        if words is none { continue }
        seen[person] = (draft.text_at("revision"), draft.text_at("bulletin.headline"))
      }

      if rng.chance(0.15) {
        expect signed_in("bo").delete("/series/gdp").status() == 204
        expect signed_in("bo").put("/series/gdp", gdp).status() == 200
        words = none
      }

      savers = people.filter(_ => rng.chance(0.6))
      up_to_date = savers.filter(person => seen.get(person)?.1 == words)
      replies = simulate(only: [], () => {
        tasks.map_index(savers.size, at => {
          save_draft(savers[at], name, "{savers[at]} {round}", seen.get(savers[at])?.0)
        })
      })

      expect replies.count(reply => reply.status() == 200) == min(up_to_date.size, 1)
      for at, person in savers {
        if replies[at].status() == 200 {
          expect up_to_date.has(person)
          words = "{person} {round}"
          seen[person] = (replies[at].text_at("revision"), "{person} {round}")
        } else {
          expect replies[at].text_at("error") == "stale"
        }
      }

      draft = signed_in("bo").get("/releases/{name}/draft")
      expect words == if draft.status() == 404 { none } else { draft.text_at("bulletin.headline") }
    }
  })
}
