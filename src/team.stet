// The people who do the work.
import error
import json { Json }
import server/http { Request, Response, SignedIn }
import server/verbs { Verbs }
import ./state { database }
import ./words { Name }

pub const longest_day = 8
const max_people = 20

pub type DayHours = Int where 0 <= it <= longest_day
pub type Skills = List<Name> where it.size <= 50

// `hours` is a day's work for this person, from Monday to Sunday.
pub data Person is Json { skills: Skills, hours: [DayHours; 7] = [8, 8, 8, 8, 8, 0, 0] }

pub fn add_routes(edit router: http.Router<Text>) { router.write("PUT /people/:name", put_person) }

// allow(mass-assignment): the office sets every field of a person.
fn put_person(caller: SignedIn<Text>, request: Request, name: Name, person: Person) -> Response {
  database.write(request, caller, (state, _) => {
    state.people.put(name, person)
    if state.people.size() > max_people {
      fail error.conflict("a team has at most {max_people} people", code: "too_many")
    }

    http.json_of(200, person)
  })
}
