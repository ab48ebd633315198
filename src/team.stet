// The people who do the work, and the days on which they can't.
import error
import json { Json }
import time { Date }
import server/http { Created, Reply, Request, Response, SignedIn }
import server/verbs { Verbs }
import ./planning/rota { DayHours }
import ./state { database }
import ./words { Name }

const max_people = 20
const max_absences = 10_000

pub type Skills = List<Name> where it.size <= 50

// `hours` is a day's work for this person, from Monday to Sunday.
pub data Person is Json { skills: Skills, hours: [DayHours; 7] = [8, 8, 8, 8, 8, 0, 0] }

// With no `person`, the whole office is closed, as on a public holiday.
pub data Absence is Json { person: Name? = none, from: Date, through: Date }
  where from <= through, "can't end before it starts"

pub fn add_routes(edit router: http.Router<Text>) {
  router.read("GET /people", list_people)

  // allow(mass-assignment): the office sets every field.
  router.write("PUT /people/:name", put_person)
  router.write("DELETE /people/:name", delete_person)
  router.read("GET /absences", list_absences)

  // allow(mass-assignment): the office sets every field.
  router.write("POST /absences", add_absence)
  router.write("DELETE /absences/:id", delete_absence)
}

data People is Json { people: Map<Text, Person> }

fn list_people(_: SignedIn<Text>, request: Request) -> People {
  database.read(request, state => People { people: state.people.all().to_map() })
}

fn put_person(caller: SignedIn<Text>, request: Request, name: Name, person: Person) -> Response {
  database.write(request, caller, (state, _) => {
    state.people.put(name, person)
    if state.people.size() > max_people {
      fail error.conflict("a team has at most {max_people} people", code: "too_many")
    }

    http.json_of(200, person)
  })
}

fn delete_person(caller: SignedIn<Text>, request: Request, name: Name) -> Response {
  database.write(request, caller, (state, _) => {
    if not state.people.has(name) { fail error.not_found() }
    state.people.remove(name)
    for (id, absence) in state.absences.all().to_list() {
      if absence.person == name { state.absences.remove(id) }
    }

    http.empty(204)
  })
}

data Absences is Json { absences: Map<Text, Absence> }
data Added is Json { id: Text }

fn list_absences(_: SignedIn<Text>, request: Request) -> Absences {
  database.read(request, state => Absences { absences: state.absences.all().to_map() })
}

fn add_absence(caller: SignedIn<Text>, request: Request, absence: Absence) -> Response {
  database.write(request, caller, (state, tx) => {
    if absence.person is some(name) and not state.people.has(name) {
      fail error.with_field(error.bad_request("isn't on the team"), "person")
    }

    if state.absences.size() >= max_absences {
      fail error.conflict("at most {max_absences} absences are kept", code: "too_many")
    }

    id = tx.new_id()
    state.absences.insert(id, absence)
    Created(Added { id }).respond()
  })
}

fn delete_absence(caller: SignedIn<Text>, request: Request, id: Str) -> Response {
  database.write(request, caller, (state, _) => {
    if not state.absences.has(id) { fail error.not_found() }
    state.absences.remove(id)
    http.empty(204)
  })
}
