// Proves that a request about one estate gets the same answer whatever other administrators have
// recorded. Nothing calls this code. The list of estates isn't covered, since a proof can't follow
// its pages, so main.tests tries that in two worlds.
import error
import server/http { Response }
import server/private_rows { Private }
import ./access { Viewer }
import ./distribution { Distribution }
import ./estate { Estate, Gift }
import ./estates
import ./gifts { NewGift }
import ./replies { EstateResponse }
import ./requests { Correction, NewEstate, NewIds }
import ./saving
import ./state { State }

// Every route that's about one estate, with its inputs. Add a case for each new one.
pub type Ask =
  | show
  | distribution
  | statement
  | record(new_ids: List<NewIds>, sent: NewEstate)
  | correct(new_ids: List<NewIds>, sent: Correction)
  | delete
  | give(gift_id: Text, sent: NewGift)
  | remove_gift(gift_id: Text)

// A write's reply is made from just what's here.
type Answer =
  | shown(EstateResponse)
  | divided(Distribution)
  | sheet(Response)
  | saved(Estate)
  | given(Gift)
  | removed
  | refused(error.Error)

fn carry_out(edit state: State, viewer: Viewer, id: Str, ask: Ask) -> Answer {
  match ask {
    :show => :shown(estates.estate_reply(state, viewer, id))
    :distribution => :divided(estates.distribution_reply(state, viewer, id))
    :statement => :sheet(estates.statement_reply(state, viewer, id))
    :record(new_ids, sent) => :saved(saving.save_new(edit state, viewer, id, new_ids, sent))
    :correct(new_ids, sent) => :saved(saving.save_correction(edit state, viewer, id, new_ids, sent))
    :delete => {
      saving.remove(edit state, viewer, id)
      :removed
    }
    :give(gift_id, sent) => :given(gifts.save_new(edit state, viewer, id, gift_id, sent))
    :remove_gift(gift_id) => {
      gifts.remove(edit state, viewer, id, gift_id)
      :removed
    }
  }
}

// Adding, changing or deleting someone else's estate makes no difference to an answer, to a refusal
// or to what's saved for the viewer. `fails nothing` makes sure that refusals are compared too.
pub fn other_estates_change_no_answer(
  edit state: State,
  viewer: Viewer,
  id: Str,
  ask: Ask,
  secret_key: (Text, Text),
  secret_row: Private<Estate>?,
) -> ProofOnly<Bool> fails nothing {
  claim result

  if secret_key.0 == viewer.administrator() { return proof_only(true) }
  var other = copy state
  if secret_row is some(row) {
    // allow(lost-edit): the copy is only there to be compared
    other.estates.put(secret_key, row)
  } else {
    other.estates.remove(secret_key)
  }

  first = carry_out(edit state, viewer, id, ask) catch refusal { :refused(refusal) }
  second = carry_out(edit other, viewer, id, ask) catch refusal { :refused(refusal) }
  proof_only(identical(first, second) and viewer.saved(state, id) == viewer.saved(other, id))
}
