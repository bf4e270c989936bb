// Generated actions, taken on both the server and a plain model of it.
import server/scenarios { Reply, power_loss, start }
import ./helpers { investigate, one_pair, outline, set_timeout, sign_up, with_server }

type Member = ann | bo
type Name = first | second

table SampleTimeout | ms: Int? {
  off               | none
  short             | 1_000
  long              | 4_000
}

// Each member leads one investigation, so `lead` says which one an action is on.
type Action =
  | upload(by: Member, lead: Member, name: Name)
  | delete(by: Member, lead: Member, name: Name)
  | share(lead: Member)
  | unshare(lead: Member)
  | set_timeout(by: Member, lead: Member, timeout: SampleTimeout)
  | crash

type Actions = List<Action> where it.size <= 12

fn Member.other(self) -> Member {
  if self is :ann { :bo } else { :ann }
}

// Checks the report of one request, whose response came `micros` later.
fn expect_one_call(report: Reply, micros: Int, timeout_ms: Int?) {
  expect report.json_at("timeout_ms") == (timeout_ms.map(ms => "{ms}") else "null")
  if timeout_ms is some(ms) and micros > ms * 1_000 {
    expect outline(report) == ["timed_out 2", "orphan_response 3 late_for 2"]
    expect report.text_at("problems.1.message.timestamp")
      == "2027-01-07T08:00:{(micros / 1_000_000).zero_pad(2)}.000Z"
  } else {
    expect report.int_at("pairs.0.latency_us") == micros
  }
}

// After each action, both members ask for every report, so one that's stale or someone else's
// would be in the cache. Each upload has a latency of its own.
test "the server agrees with a plain map of teams and traces" (actions: Actions) with scenarios {
  set_time_limit(2m)
  with_server(() => {
    clients = Member.all.map(member => sign_up(member.name))
    paths = clients.map(client => investigate(client))
    var shared = Set<Member>(), latencies = Map<(Member, Name), Int>()
    var saved = Member.all.map(_ => SampleTimeout.off)
    for seconds, action in actions {
      match action {
        :upload(by, lead, name) => {
          reply =
            clients[Int(by)].put("{paths[Int(lead)]}/traces/{name}", one_pair("7", seconds), :text)
          if by == lead or shared.has(lead) {
            expect reply.status() == if latencies.has((lead, name)) { 200 } else { 201 }
            latencies[(lead, name)] = seconds * 1_000_000
          } else {
            expect reply.status() == 404
          }
        }
        :delete(by, lead, name) => {
          is_gone =
            (by == lead or shared.has(lead)) and latencies.swap_remove((lead, name)) is not none
          expect clients[Int(by)].delete("{paths[Int(lead)]}/traces/{name}").status()
            == if is_gone { 204 } else { 404 }
        }
        :share(lead) => {
          expect clients[Int(lead)].put("{paths[Int(lead)]}/team/{lead.other()}", "").status()
            == 204
          shared.add(lead)
        }
        :unshare(lead) => {
          expect clients[Int(lead)].delete("{paths[Int(lead)]}/team/{lead.other()}").status()
            == if shared.has(lead) { 204 } else { 404 }
          shared.retain(it => it != lead)
        }
        :set_timeout(by, lead, timeout) => {
          (client, path) = (clients[Int(by)], paths[Int(lead)])
          reply = if timeout.ms is some(ms) {
            set_timeout(client, path, ms)
          } else {
            client.delete("{path}/timeout")
          }

          expect reply.status()
            == if by == lead { 204 } else if shared.has(lead) { 403 } else { 404 }
          if by == lead { saved[Int(lead)] = timeout }
        }
        :crash => {
          power_loss()
          start([])
        }
      }

      for lead in Member.all {
        for name in Name.all {
          for by in Member.all {
            url = "{paths[Int(lead)]}/traces/{name}/report"
            report = clients[Int(by)].get(url)
            if (by == lead or shared.has(lead)) and latencies.get((lead, name)) is some(micros) {
              expect_one_call(report, micros, saved[Int(lead)].ms)
              expect_one_call(clients[Int(by)].get("{url}?timeout_ms=none"), micros, none)
            } else {
              expect report.status() == 404
            }
          }
        }
      }
    }
  })
}
