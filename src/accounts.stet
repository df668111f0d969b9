// People's accounts. Nobody signs up: the first admin comes from settings, and adds the others.
import error
import json { Json }
import server/account
import server/http { Anyone, Created, NoLimit, Request, Response, SignedIn, Staff }
import server/members
import server/verbs { Verbs }
import ./access { Role }
import ./state { database }

pub fn add_routes(edit router: http.Router<Text>) {
  router.write("POST /logout", log_out)
  router.read("GET /people", list)
  router.write("DELETE /people/:id", remove)

  // These hash a password, so they get a longer time limit.
  router.with(members.slow, group => {
    group.write("POST /login", log_in)
    group.write("POST /password", change_password)
    group.write("POST /people", add)
  })
}

// server/members limits the rate of logins itself.
fn log_in(_: Anyone<NoLimit>, request: Request) -> Response {
  members.log_in_by_name(request, database)
}

fn log_out(caller: SignedIn<Text>, request: Request) -> Response {
  members.log_out(request, caller, database)
}

data Passwords is Json { password: account.Password, new_password: account.Password }

fn change_password(caller: SignedIn<Text>, request: Request, sent: Passwords) -> Response {
  members.new_password(request, caller, sent.password, sent.new_password, database, (_, _) => {
    http.empty(204)
  })
}

data Person is Json { id: Text, name: Text, role: Role }
data People is Json { people: List<Person> }

fn list(_: Staff<Text>) -> People {
  people = database.members().list().items.map(member => {
    role = Role.all.first_where(it => it.rank == member.role) else panic("an unknown role")
    Person { id: member.id, name: member.name, role }
  })

  People { people }
}

data NewPerson is Json { name: Text, password: Text, role: Role }

fn add(admin: Staff<Text>, request: Request, new: NewPerson) -> Response {
  hash = members.hash_password(new.password, database)
  database.write(request, admin, (_, tx) => {
    member = members.add_account(edit tx, new.name, hash, database)
    members.set_role(edit tx, member.id, new.role.rank, members.as_staff(admin), database)
    Created(Person { id: member.id, name: member.name, role: new.role }).respond()
  })
}

// An admin is always left, since the store checks inside the change that the caller still is one,
// and they can't remove themselves. `members.as_staff` wouldn't let them remove another admin.
fn remove(admin: Staff<Text>, request: Request, id: Str) -> Response {
  database.write(request, admin, (_, tx) => {
    if id == tx.user_id {
      fail error.forbidden("You can't remove yourself.", code: "outranked")
    }

    members.remove_account(edit tx, id, members.allowed_by_app(), database)
    http.empty(204)
  })
}
