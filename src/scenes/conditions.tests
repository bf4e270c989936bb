// A trace's tag, and uploads with If-Match or If-None-Match.
import tasks
import server/scenarios { Reply, TestClient, count_files_containing, kill, power_loss, start }
import ./helpers {
  Team, capture, incident, investigate, one_pair, outline, sign_up, stall, team_with_trace,
  trace_of, with_server,
}

fn put_if(client: TestClient, condition: (Str, Str), trace: Str, file: Str) -> Reply {
  client.with_header(condition.0, condition.1).put(trace, file, :text)
}

// Returns the tag that the investigation's list shows for its trace `name`.
fn listed_tag(client: TestClient, path: Str, name: Str) -> Text {
  listing = client.get("{path}/traces")
  for i in 0..listing.int_at("traces.size") {
    if listing.text_at("traces.{i}.name") == name { return listing.text_at("traces.{i}.etag") }
  }

  panic("the trace is listed")
}

test "an upload's answer and the list show a trace's tag, which is ready for If-Match"
    with scenarios {
  with_server(() => {
    Team { ann, bo, path, .. } = team_with_trace(incident)
    trace = "{path}/traces/t"
    created = ann.put(trace, capture, :text)
    first = created.header("etag")
    expect created.status() == 201 and first.starts_with(`"`) and first.ends_with(`"`)
    expect created.text_at("etag") == first and listed_tag(bo, path, "t") == first
    kill()
    start([])
    expect listed_tag(bo, path, "t") == first

    // Bo sends the same bytes both times.
    var tags = [first, listed_tag(bo, path, "a")].map(tag => "{tag}")
    for _ in 0..2 {
      replaced = put_if(bo, ("if-match", listed_tag(bo, path, "t")), trace, one_pair("7", 1))
      tag = replaced.header("etag")
      expect replaced.status() == 200 and not tags.has(tag)
      expect replaced.text_at("etag") == tag and listed_tag(ann, path, "t") == tag
      tags.push(tag)

      expect put_if(ann, ("if-match", first), trace, capture).status() == 412
      expect ann.get(trace).body == one_pair("7", 1)
    }
  })
}

test "an outsider gets no list and no download, whichever tag they send" with scenarios {
  with_server(() => {
    Team { ann, path, trace, .. } = team_with_trace(incident)
    cy = sign_up("cy")
    tags = [listed_tag(ann, path, "a"), ann.get(trace).header("etag")]
    for url in ["{path}/traces", trace] {
      expect cy.get(url).status() == 404
      for header in ["if-match", "if-none-match", "if-range"] {
        expect tags.all(tag => cy.with_header(header, tag).get(url).status() == 404)
      }
    }
  })
}

test "an upload obeys If-Match and If-None-Match" with scenarios {
  with_server(() => {
    Team { ann, bo, path, .. } = team_with_trace(incident)
    (trace, unused) = ("{path}/traces/t", "{path}/traces/unused")
    (first, second) = (trace_of(stall), trace_of(">1@799ms >2@800ms >2@900ms >3@1200ms <3@1210ms"))
    created = put_if(ann, ("if-none-match", "*"), trace, first)
    expect created.status() == 201

    for condition in [("if-none-match", "*"), ("if-match", `"nope"`)] {
      for file in [second, trace_of("")] {
        expect put_if(bo, condition, trace, file).status() == 412
      }
    }

    expect bo.get(trace).body == first
    expect outline(bo.get("{trace}/report")) == ["pair 3-4 10000", "pair 2-5 1200000"]
    expect count_files_containing("00.799Z,request") == 0

    tag = created.header("etag")
    expect listed_tag(bo, path, "t") == tag
    replaced = put_if(bo, ("if-match", tag), trace, second)
    expect replaced.status() == 200 and replaced.header("etag") != tag
    expect put_if(ann, ("if-match", tag), trace, first).status() == 412
    expect ann.get(trace).body == second

    expect put_if(bo, ("if-match", "*"), trace, first).status() == 200
    expect put_if(bo, ("if-match", "*"), unused, first).status() == 412
    expect bo.get(unused).status() == 404

    cy = sign_up("cy")
    for header in ["if-match", "if-none-match"] {
      for value in ["*", `"nope"`, tag, listed_tag(ann, path, "t"), ann.get(trace).header("etag")] {
        expect [trace, unused].all(url => put_if(cy, (header, value), url, first).status() == 404)
      }
    }
  })
}

test "a condition that can't be read gets 412, as does a false one with a bad file" with scenarios {
  with_server(() => {
    Team { ann, path, trace, .. } = team_with_trace(incident)
    unquoted = listed_tag(ann, path, "a").trim_chars(`"`)
    for header in ["if-match", "if-none-match"] {
      // A test client leaves out an empty header, so test/run.stet sends that.
      expect put_if(ann, (header, unquoted), trace, capture).status() == 412
    }

    expect put_if(ann, ("if-none-match", "*"), trace, "not a trace").status() == 412
    expect put_if(ann, ("if-match", "*"), trace, "not a trace").status() == 400
    expect ann.get(trace).body == trace_of(incident)
  })
}

test "an upload with just a date for a condition is stored" with scenarios {
  with_server(() => {
    ann = sign_up("ann")
    trace = "{investigate(ann)}/traces/t"
    for status in [201, 200] {
      dated = put_if(ann, ("if-unmodified-since", "Mon, 01 Jan 2001 00:00:00 GMT"), trace, capture)
      expect dated.status() == status
    }
  })
}

test "beside If-None-Match, a date refuses only an upload to an unused name" with scenarios {
  with_server(() => {
    Team { ann, path, trace, .. } = team_with_trace("")
    dated = ann.with_header("if-unmodified-since", "soon")
    expect put_if(dated, ("if-none-match", `"x"`), trace, capture).status() == 200
    expect put_if(dated, ("if-none-match", "*"), "{path}/traces/unused", capture).status() == 412
  })
}

test "a download's ETag doesn't do for an upload's If-Match" with scenarios {
  with_server(() => {
    Team { ann, trace, .. } = team_with_trace("")
    refused = put_if(ann, ("if-match", ann.get(trace).header("etag")), trace, capture)
    expect refused.status() == 412 and refused.text_at("error") == "bad_condition"
  })
}

test "of two uploads at once with the same condition, just one is stored" with scenarios {
  is_new = each(false, true)
  with_server(() => {
    Team { ann, bo, path, .. } = team_with_trace(incident)
    trace = "{path}/traces/{if is_new { "new" } else { "a" }}"
    (header, value): (Text, Text) = if is_new {
      ("if-none-match", "*")
    } else {
      ("if-match", listed_tag(ann, path, "a"))
    }

    statuses = simulate(only: [], () => tasks.map_index(2, i => {
      put_if(if i == 0 { ann } else { bo }, (header, value), trace, one_pair("7", i)).status()
    }))

    winner = if statuses[0] == 412 { 1 } else { 0 }
    expect statuses[winner] == (if is_new { 201 } else { 200 }) and statuses[1 - winner] == 412
    expect ann.get(trace).body == one_pair("7", winner)
    expect ann.get("{trace}/latency").int_at("all.max_us") == winner * 1_000_000
  })
}

// `current` is the latest upload's tag, even if that was deleted, and `stale` is the one before it.
type SampleTag = current | weak_current | stale | another_traces | made_up
type Condition = absent | star | one(SampleTag) | two(SampleTag, SampleTag)

type Edit = upload(if_match: Condition, if_none_match: Condition) | delete | crash
type Edits = List<Edit> where it.size <= 8

fn Condition.tags(self) -> List<SampleTag> {
  match self {
    :absent | :star => []
    :one(tag) => [tag]
    :two(first, second) => [first, second]
  }
}

// Whether the header names the stored trace, as RFC 9110 has it. Only If-None-Match compares
// weakly.
fn Condition.matches(self, exists: Bool, is_weak: Bool) -> Bool {
  exists and match self {
    :absent => false
    :star => true
    else => @tags().has(:current) or (is_weak and @tags().has(:weak_current))
  }
}

// Each file is sent twice in a row, so a tag has to tell uploads apart, and not just their bytes.
test "an upload is stored exactly when its conditions are true" (edits: Edits) with scenarios {
  set_time_limit(2m)
  with_server(() => {
    Team { ann, path, .. } = team_with_trace(incident)
    (trace, another) = ("{path}/traces/t", listed_tag(ann, path, "a"))
    var stored: Text? = none, current = `"none yet"`, stale = `"none before"`
    for i, step in edits {
      match step {
        :upload(if_match, if_none_match) => {
          var client = copy ann
          for (header, condition) in [("if-match", if_match), ("if-none-match", if_none_match)] {
            client = client.with_header(header, match condition {
              :absent => continue
              :star => "*"
              else => condition.tags().map<Text>(tag => match tag {
                :current => current
                :weak_current => "W/{current}"
                :stale => stale
                :another_traces => another
                :made_up => `"a,*,b"`
              }).join(", ")
            })
          }

          (file, exists) = (one_pair("7", i / 2), stored is not none)
          reply = client.put(trace, file, :text)
          if (if_match is :absent or if_match.matches(exists, is_weak: false))
              and not if_none_match.matches(exists, is_weak: true) {
            expect reply.status() == if exists { 200 } else { 201 }
            stored = file
            stale = replace(edit current, reply.header("etag"))
          } else {
            expect reply.status() == 412
          }
        }
        :delete => {
          expect ann.delete(trace).status() == if stored.take() is none { 404 } else { 204 }
        }
        :crash => {
          power_loss()
          start([])
        }
      }

      download = ann.get(trace)
      if stored is some(file) {
        expect download.body == file and listed_tag(ann, path, "t") == current
      } else {
        expect download.status() == 404
      }
    }
  })
}
