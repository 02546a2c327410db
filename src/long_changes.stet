// A kind of route for an editor's change that reads and writes much of one hotel.
//
// Postgres tracks a serializable transaction that large by whole tables, so a write to any other
// hotel could make it start again, every time. These run at read committed instead. So the handler
// has to call `turns.hold_hotel` before it reads anything that it relies on.
import error
import json
import type_parts
import server/db { ForAdmit, Tx }
import server/http { Input, Reply, SignedIn }
import server/marks
import server/repeats { SavedResponse }
import server/verbs { Caller, NoDatabase }
import ./access { Editor }

pub type Plan = http.Planned<http.Writes, SignedIn<Text>>

// A method and a path, which is checked against the handler's inputs A.
pub type Route<A> { plan: read Plan }

pub Route<A: record of Input> is FromLiteral<()> {
  fn plan(pieces: [Str], _known: [type_parts.Nothing?]) -> Plan fails type_parts.Refused {
    http.plan<http.Writes, Text, SignedIn<Text>>(pieces[0], Editor.checks, http.taken_by<A>)
  }

  fn fill(plan: Plan, .._holes: ()) -> Route<A> { Route { plan } }
}

// This takes the steps that `router.change` does, which can't be given another isolation level.
pub fn add_route<A: record of Input, R: Reply>(
  edit router: http.Router<Text>,
  route: Route<A>,
  handler: pure fn(Editor, edit Tx, ..A) -> R fails error.Error allowing marks.InTx,
) {
  from handler

  router.writes(route.plan, call => {
    editor = NoDatabase.by_itself(unused => Editor.admit(call.verified(), (), edit unused))
    key = repeats.key_sent(call)
    db.read_committed(tx => {
      inputs = call.inputs<A>()
      match tx.claim_key(key) {
        :first | :lapsed => {}
        :same(kept) => return json.decode<SavedResponse>(kept.text()).replay()
        :different(refusal) => fail refusal
        :running => fail repeats.still_running()
        :unsettled => fail repeats.unsettled()
      }

      response = handler(editor, edit tx, ..inputs).respond()
      tx.remember(json.encode(SavedResponse.of(response)))
      response
    })
  })
}
