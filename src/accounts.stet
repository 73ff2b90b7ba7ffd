// Accounts. Nobody signs up by themselves: a producer adds each person, and gives them a role.
import error
import json { Json }
import server/account { Password }
import server/http { Anyone, NoLimit, Request, Response, SignedIn }
import server/members { Member }
import server/verbs { Verbs }
import ./access { Producer, Role }
import ./paging { Listing, PageWanted }
import ./state { database }

pub fn add_routes(edit router: http.Router<Text>) {
  router.write("POST /logout", log_out)
  router.read("GET /people", list)
  router.write("DELETE /people/:id", disable)

  // These hash a password, so they get a longer time limit.
  router.with(members.slow, group => {
    group.write("POST /login", log_in)
    group.write("POST /password", change_password)
    group.write("POST /people", add)
  })
}

data PersonView is Json { id: Text, name: Text, role: Role, disabled: Bool }

fn view(member: Member) -> PersonView {
  role = access.role_of(member.role)
  PersonView { id: member.id, name: member.name, role, disabled: member.disabled }
}

// server/members limits the rate of this route itself.
fn log_in(_: Anyone<NoLimit>, request: Request) -> Response {
  members.log_in(request, members.login_in(request, "name"), database, (_, member) => {
    http.json_of(200, view(member))
  })
}

fn log_out(caller: SignedIn<Text>, request: Request) -> Response {
  members.log_out(request, caller, database)
}

data PasswordChange is Json { old_password: Password, new_password: Password }

fn change_password(caller: SignedIn<Text>, request: Request, form: PasswordChange) -> Response {
  members.new_password(
    request,
    caller,
    form.old_password,
    form.new_password,
    database,
    (_, member) => { http.json_of(200, view(member)) },
  )
}

fn list(_: Producer, wanted: PageWanted) -> Listing<PersonView> {
  page = database.members().list(wanted.from, wanted.limit)
  Listing { items: page.items.map(view), next: page.next }
}

data NewPerson is Json { name: Text, password: Text, role: Role }

fn add(producer: Producer, request: Request, new: NewPerson) -> Response {
  hash = members.hash_password(new.password, database)
  database.write(request, producer.caller, (_, tx) => {
    id = members.add_account(edit tx, new.name, hash, database).id
    members.set_role(edit tx, id, Int(new.role), members.allowed_by_app(), database)
    http.json_of(201, view(tx.members.get(id) else panic("the account was just added")))
  })
}

// Producers can't disable themselves, so one is always left.
fn disable(producer: Producer, request: Request, id: Str) -> Response {
  database.write(request, producer.caller, (_, tx) => {
    if id == tx.user_id {
      fail error.conflict("you can't disable yourself", code: "own_account")
    }

    members.disable(edit tx, id, members.allowed_by_app(), database)
    http.empty(204)
  })
}
