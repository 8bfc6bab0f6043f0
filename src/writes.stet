// Adds the routes that write rows. One tester's writes take turns, and they queue here, with no
// connection to the database. If they all waited for `access.Writer`'s lock, they would use up the
// pool, and hold up every other tester.
import error
import type_parts
import server/db { Tx }
import server/http { Input, SignedIn }
import server/kept_replies
import server/marks
import server/repeats
import server/row_ids
import server/slots
import server/verbs
import ./access { Writer }

// Like `router.change`, the handler is one transaction, and a repeat of an idempotency key doesn't
// run it again. The body is read before the turn is taken, so a slow upload holds up nothing.
pub inline fn add<A: record of Input, O: row_ids.Searchable + verbs.Outcome of db.Recorded>(
  edit router: http.Router<Text>,
  route: Route<A>,
  handler: pure fn(Writer, edit Tx, ..A) -> O fails error.Error allowing marks.InTx,
) {
  from handler

  key_use = router.use_of_keys<O>(:optional)
  kept_replies.delete_when_expired(edit router)
  router.writes(route.planned, call => {
    key = repeats.key_sent(call, key_use)
    reply = slots.run_when_free("writes of {call.by.id}", () => 1, 30s, () => {
      verbs.change_once<http.Router<Text>, Writer, A, O, error.Error>(
        call,
        key,
        key_use,
        (tester, tx) => handler(tester, edit tx, ..call.inputs<A>()),
      )
    })

    reply else fail error.unavailable("the tester's earlier writes took too long")
  })
}

// A method and a path, as in "PATCH /lines/:id". It's checked against the handler's inputs.
pub type Route<A> { planned: read Planned }
type Planned = http.Planned<http.Writes, SignedIn<Text>>

pub Route<A: record of Input> is FromLiteral<()> {
  fn plan(pieces: [Str], _known: [type_parts.Nothing?]) -> Planned fails type_parts.Refused {
    http.plan<http.Writes, Text, SignedIn<Text>>(pieces[0], [], http.taken_by<A>)
  }

  fn fill(planned: Planned, .._holes: ()) -> Route<A> { Route { planned } }
}
