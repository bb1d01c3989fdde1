// Signing up, logging in, passwords and appointing staff.
import error
import json { Json }
import server/account
import server/http { Anyone, NoLimit, Request, Response, SignedIn, Staff }
import server/members
import server/verbs { Verbs }
import ./state { database, Role }

pub fn add_routes(edit router: http.Router<Text>) {
  router.write("POST /logout", log_out)
  router.write("PUT /members/:name/role", set_role)

  // These hash a password, so they get a longer time limit.
  router.with(members.slow, group => {
    group.write("POST /join", join)
    group.write("POST /login", log_in)
    group.write("POST /password", change_password)
    group.write("PUT /members/:name/password", reset_password)
  })
}

// server/members limits the rate of these two itself.
fn join(_: Anyone<NoLimit>, request: Request) -> Response {
  members.sign_up_and_log_in(request, members.login_in(request, "name"), database, (_, member) => {
    // Nobody is found by an email address until it's confirmed, and this service sends no mail.
    if member.unconfirmed {
      fail error.bad_request("choose a name without an @ in it", code: "bad_name")
    }

    member.to_member().to_response()
  })
}

fn log_in(_: Anyone<NoLimit>, request: Request) -> Response {
  members.log_in_by_name(request, database)
}

fn log_out(caller: SignedIn<Text>, request: Request) -> Response {
  members.log_out(request, caller, database)
}

data NewPassword is Json { password: account.Password, new_password: account.Password }

fn change_password(caller: SignedIn<Text>, request: Request, form: NewPassword) -> Response {
  members.new_password(request, caller, form.password, form.new_password, database, (_, member) => {
    member.to_response()
  })
}

// It's a Text because `members.hash_password` doesn't take an `account.Password`.
data Reset is Json { new_password: Text }

fn reset_password(admin: Staff<Text>, request: Request, name: Str, form: Reset) -> Response {
  member = error.found(database.members().by_name(name))
  hash = members.hash_password(form.new_password, database)
  database.write(request, admin, (_, tx) => {
    // This ends the member's sessions. `as_staff` doesn't cover an admin, so their own name
    // gets 403.
    members.set_password(edit tx, member.id, hash, members.as_staff(admin), database)
    member.to_response()
  })
}

data Appointment is Json { role: Role }

fn set_role(admin: Staff<Text>, request: Request, name: Str, given: Appointment) -> Response {
  database.write(request, admin, (state, tx) => {
    member = error.found(tx.members.by_name(name))
    if state.role_of(member.id) != given.role {
      state.roles.put(member.id, given.role)
      tx.withhold_stored_responses(member.id)  // They may show what the old role could see.
    }

    http.json_of(200, given)
  })
}
