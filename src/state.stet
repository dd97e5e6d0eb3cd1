// The stored data, and the rules that every change to it follows.
import server/private_rows { Private }
import server/saved_state { Tx }
import server/store
import ./estate { Estate }

const max_estates = 10_000

// An estate's key is its administrator and its id. Only access.stet can look inside a row.
pub type State { pub estates: store.Table<(Text, Text), Private<Estate>> = store.Table() }
pub State is store.Tables

pub const database = saved_state.Database<State>.new()

// Deletes the estates of an administrator who has left. The library calls it as that member.
pub fn State.remove_member(edit self, edit tx: Tx, _member_id: Str) {
  State { estates: _ } = self  // A new table won't compile until it's listed here.
  _ = @estates.remove_range(:under(tx.user_id))
}

pub State is saved_state.Stored {
  keeps_members = true

  fn rules(before: State, after: State, edit tx: Tx) {
    State { estates } = after  // A new table won't compile until it's listed here.

    only_own = estates.all_changes(before.estates, ((owner, _), _, _) => owner == tx.user_id)
    kept_only_own = tx.keeps_rule("an administrator can change only their own estates", only_own)
    proved require kept_only_own

    // An estate's owner decides who can read it.
    true_owner = estates.all_new_values(before.estates, row => row.owner, id => id == tx.user_id)
    kept_true_owner = tx.keeps_rule("an estate belongs to whoever recorded it", true_owner)
    proved require kept_true_owner

    // A request may break this rule, and then gets 409 with the message.
    count = estates.count_under(tx.user_id)
    tx.guard_rule(
      "an administrator has at most 10,000 estates",
      count <= max_estates or count <= before.estates.count_under(tx.user_id),
      message: "You have too many estates.",
    )
  }
}
