// The people in the lines, whether or not they sign in.
import error
import json { Json }
import sql { Row }
import server/db
import server/http { SignedIn }
import server/verbs { Verbs }
import ./access

pub fn add_routes(edit router: http.Router<Text>) { router.read("GET /me", show_me) }

data Person is Json, Row { id: Int, name: Text, is_available: Bool }

fn show_me(caller: SignedIn<Text>) -> Person {
  error.found(db.find<Person>(access.people(), access.person_id(caller)))
}
