// Signing up, logging in and leaving, and who is a moderator. Nothing is stored about a member but
// their account and their rulings, which outlast it.
import error
import logging
import settings
import server/account
import server/http { Anyone, NoLimit, Request, Response, SignedIn, Staff }
import server/members
import server/rules
import server/verbs { Verbs }
import ../state { database }

// Each role may do all that the ones before it may.
const reader_role = 0
pub const moderator_role = 1
pub const admin_role = 2

pub fn add_routes(edit router: http.Router<Text>) {
  router.write("PUT /moderators/:name", appoint)
  router.write("DELETE /moderators/:name", dismiss)
  router.write("POST /logout", log_out)

  // These hash a password, so they get a longer time limit.
  router.with(members.slow, group => {
    group.write("POST /join", join)
    group.write("POST /login", log_in)
    group.write("DELETE /me", leave)
  })
}

// Adds the admin that ADMIN_NAME gives, if the name is new. If it then names an admin, any other
// becomes a reader. Call this before serving. It needs no disk space if there's nothing to change.
pub fn install_admin() {
  members.add_admin_from_env("ADMIN_NAME", "ADMIN_PASSWORD", database, admin_role)
  name = settings.text("ADMIN_NAME") else return
  admin = database.members().by_name(name) else return
  if admin.role == admin_role { demote_admins_except(admin.id) }
}

fn demote_admins_except(admin_id: Str) {
  everyone = database.members().list().items
  replaced = everyone.filter(member => member.role == admin_role and member.id != admin_id)
  if replaced.is_empty() { return }

  // These come before the change, since no later start would log them if this one were cut short.
  for admin in replaced {
    logging.warn("demoting a replaced admin", [("name", "{admin.name}")])
  }

  for member in everyone {
    if member.role == moderator_role {
      logging.warn("check that this member should be a moderator", [("name", "{member.name}")])
    }
  }

  database.change(rules.no_caller(), (_, tx) => {
    tx.allow_when_full()
    for admin in replaced {
      members.set_role(edit tx, admin.id, reader_role, members.allowed_by_app(), database)
    }
  })
}

// Nothing here checks who owns an address, and `by_name` doesn't find a member by an unchecked one.
fn is_address(name: Str) -> Bool { name.find_last('@') is some(at) and at > 0 }

// server/members limits the rate of these two itself.
fn join(_: Anyone<NoLimit>, request: Request) -> Response {
  if is_address(members.login_in(request, "name").name) {
    fail error.bad_request(
      "a name can't have an @ after its first character, so choose another",
      code: "bad_name",
    )
  }

  members.sign_up_by_name(request, database)
}

fn log_in(_: Anyone<NoLimit>, request: Request) -> Response {
  members.log_in_by_name(request, database)
}

fn log_out(caller: SignedIn<Text>, request: Request) -> Response {
  members.log_out(request, caller, database)
}

// Ten minutes after logging in, a member has to send their password to do this.
fn leave(caller: SignedIn<Text>, request: Request) -> Response {
  password = account.password_if_sent(request)
  members.delete_account(request, caller, password, database, password_grace: 600s)
}

fn appoint(caller: Staff<Text>, request: Request, name: Str) -> Response {
  set_role(caller, request, name, moderator_role)
}

fn dismiss(caller: Staff<Text>, request: Request, name: Str) -> Response {
  set_role(caller, request, name, reader_role)
}

fn set_role(caller: Staff<Text>, request: Request, name: Str, role: Int) -> Response {
  if caller.role < admin_role { fail error.forbidden("only an admin can do that") }
  database.write(request, caller, (_, tx) => {
    member = tx.members.by_name(name) else fail no_such_member(name)
    members.set_role(edit tx, member.id, role, members.as_staff(caller), database)
    http.empty(204)
  })
}

// An earlier release let people join under an address.
fn no_such_member(name: Str) -> error.Error {
  if not is_address(name) { return error.not_found() }
  error.not_found(
    "we can't check who owns an email address, so to be appointed they must join under another name"
  )
}
