// The ways to add a route. They take the steps of the library's verbs, but refuse whatever a
// request sends that its handler wouldn't read, where the library would ignore it.
import error
import format
import json { Json }
import serving
import type_parts
import url
import server/db { Tx }
import server/http { Input, Reply }
import server/marks
import server/repeats
import server/row_ids
import server/verbs { Caller, Outcome }

// The handler sends one statement.
pub inline fn read<W: Caller<Text>, A: record of Input + Declared, R: Reply>(
  edit router: http.Router<Text>,
  route: Route<http.Reads, W, A>,
  handler: exposed fn(W, ..A) -> R fails error.Error | json.Error allowing marks.InRead,
) {
  from handler

  router.reads(route.planned, before_body: call => { _ = admit<W>(call) }, call => {
    W.enter(call.verified(), call.request)
    caller = admit<W>(call)
    handler(caller, ..inputs<A, W.By>(call)).respond()
  })
}

// The handler sees the database as it was at one moment.
pub inline fn query<W: Caller<Text>, A: record of Input + Declared, R: Reply>(
  edit router: http.Router<Text>,
  route: Route<http.Reads, W, A>,
  handler: readonly fn(W, edit Tx, ..A) -> R fails error.Error | json.Error allowing serving.Reads,
) {
  from handler

  router.reads(route.planned, before_body: call => { _ = admit<W>(call) }, call => {
    W.enter(call.verified(), call.request)
    caller = admit<W>(call)
    db.snapshot(tx => handler(caller, edit tx, ..inputs<A, W.By>(call)).respond())
  })
}

// The handler is one transaction, and a request that repeats its `key` gets the first reply.
pub inline fn change<W: Caller<Text>, A: record of Input + Declared, O: row_ids.Searchable + Outcome of db.Recorded>(
  edit router: http.Router<Text>,
  route: Route<http.Writes, W, A>,
  handler: pure fn(W, edit Tx, ..A) -> O fails error.Error | json.Error allowing marks.InTx,
  key: repeats.Use = :optional,
) {
  from handler

  router.writes(route.planned, before_body: call => { _ = admit<W>(call) }, call => {
    W.enter(call.verified(), call.request)
    run_change(call, repeats.key_sent(call, key), key, handler)
  })
}

// The inputs are read after the caller is admitted, and a repeat is answered before that.
pub inline fn run_change<W: Caller<Text>, A: record of Input + Declared, O: row_ids.Searchable + Outcome of db.Recorded>(
  call: http.Call<W.By>,
  key: repeats.Key?,
  use: repeats.Use,
  handler: pure fn(W, edit Tx, ..A) -> O fails error.Error | json.Error allowing marks.InTx,
) -> http.Response {
  from handler

  verbs.change_once<http.Router<Text>, W, A, O>(call, key, use, (caller, tx) => {
    check_body<A>(call.sent())
    handler(caller, edit tx, ..inputs<A, W.By>(call))
  })
}

// Checks the caller outside the handler's transaction, since none of ours reads the database. It
// also runs ahead of a body that's too large, so that the wrong role gets 403 and not 413.
fn admit<W: Caller<Text>>(call: http.Call<W.By>) -> W {
  W.Tx.by_itself(tx => W.admit(call.verified(), call.inputs<W.Given>(), edit tx))
}

// ## What a handler reads

// Any input of a handler's, with the query parameters that its type declares.
pub trait Declared { const parameters: List<Str> = [] }

every http.Query is Declared {
  parameters = format.names_of<Self, http.InQuery>()
}

every other type is Declared {}

const parameters_of<A: record of Input + Declared>: List<Str> = {
  var names = List<Str>()
  for part<F> in A { names.extend(F.parameters) }
  names
}

fn inputs<A: record of Input + Declared, B>(call: http.Call<B>) -> A {
  (_, query_string) = call.request.target().cut('?')
  for sent in url.parse_query(query_string else "") {
    if not parameters_of<A>.has(sent.name) {
      fail error.with_field(error.bad_request("this route takes no such parameter"), sent.name)
    }
  }

  call.inputs<A>()
}

const reads_body<A: record of Input>: Bool = {
  var found = false
  for part<F> in A { found = found or F.source is :body }
  found
}

data NoFields is Json {}

// The library refuses an unknown field, but only in a body that it's asked to read.
fn check_body<A: record of Input>(sent: http.Sent) {
  if not reads_body<A> and not sent.body().is_empty() { _ = sent.read<NoFields>() }
}

// A method and a path, which are checked against the handler's inputs.
pub type Route<V, W: Caller<Text>, A> { pub readonly planned: read http.Planned<V, W.By> }

pub Route<V: http.Verb, W: Caller<Text>, A: record of Input> is FromLiteral<()> {
  fn plan(pieces: [Str], _known: [type_parts.Nothing?]) -> http.Planned<V, W.By>
      fails type_parts.Refused {
    http.plan<V, Text, W.By>(pieces[0], W.checks, http.taken_by<A>, http.taken_by<W.Given>, W.role)
  }

  fn fill(plan: http.Planned<V, W.By>, .._holes: ()) -> Route<V, W, A> { Route { planned: plan } }
}
