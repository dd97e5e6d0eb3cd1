// Signing up, logging in, changing a password and leaving.
import error
import unicode
import server/account
import server/http { Anyone, NoLimit, Request, Response, SignedIn }
import server/members
import server/verbs { Verbs }
import ./state { database, State }

pub fn add_routes(edit router: http.Router<Text>) {
  router.write("POST /logout", log_out)

  // These hash a password, so they get a longer time limit.
  router.with(members.slow, group => {
    group.write("POST /join", join)
    group.write("POST /login", log_in)
    group.write("POST /me/password", change_password)
    group.write("DELETE /me", leave)
  })

  members.on_removed(edit router, database, State.remove_member)
}

// server/members limits these two itself.
fn join(_: Anyone<NoLimit>, request: Request) -> Response {
  members.sign_up_by_name(request, database)
}

fn log_in(_: Anyone<NoLimit>, request: Request) -> Response {
  members.log_in_by_name(request, database)
}

fn log_out(caller: SignedIn<Text>, request: Request) -> Response {
  members.log_out(request, caller, database)
}

// The library ends all of the member's sessions and keys, and adds a new session's "token". It has
// joining's rules for the new password, apart from the one that it can't be the member's name.
fn change_password(caller: SignedIn<Text>, request: Request) -> Response {
  (present, new) = (account.password_if_sent(request), account.password_in(request, "new_password"))

  // A Password can't be compared. As text it's refused if it has a NUL, but then it isn't a name.
  typed: Text? = account.text_in(request, "new_password") catch error.Error { status: 400, .. } {
    none
  }

  members.new_password(request, caller, present, new, database, (_, member) => {
    if typed is some(text) and caseless(text) == caseless(member.name) {
      fail error.bad_request(
        "the password can't be the name that you sign in with",
        code: "bad_password",
      )
    }

    member.to_response()
  })
}

// This is how joining compares a password with a name. passwords.tests checks that the two agree.
fn caseless(text: Str) -> Text {
  folded = unicode.fold_simple(unicode.nfc(unicode.trim(text)))
  folded.replace("ß", "ss").replace("ı", "i").replace("İ", "i")
}

// Ten minutes after logging in, a member has to send their password to do this.
fn leave(caller: SignedIn<Text>, request: Request) -> Response {
  password = account.password_if_sent(request)
  members.delete_account(request, caller, password, database, password_grace: 600s)
}
