// Signing up, and logging in and out.
import server/scenarios { anonymous, as_user }
import ./helpers { investigate, log_in, send_login, sign_up, with_server }

type NamePart = word | capitals | accent | domain | at | space | slash | percent | dot
type NameParts = List<NamePart> where it.size <= 4

table spelling(part: NamePart) -> Str {
  :word     => "bo"
  :capitals => "CY"
  :accent   => "é"
  :domain   => "@example.com"
  :at       => "@"
  :space    => " "
  :slash    => "/"
  :percent  => "%41"
  :dot      => "."
}

test "logging out ends just that session" with scenarios {
  with_server(() => {
    (first, second) = (sign_up("ann"), log_in("ann"))
    expect second.post("/logout", "").status() == 204
    expect second.get("/investigations").status() == 401
    expect first.get("/investigations").status() == 200
  })
}

test "a login may be sent as a form" with scenarios {
  with_server(() => {
    path = investigate(sign_up("ann"))
    reply = anonymous().post("/login", "name=ann&password=ann+password", :form)
    expect as_user("ann").with_login(reply).get(path).status() == 200
  })
}

test "a name that looks like an email address is refused, since no lead could add it"
    with scenarios {
  with_server(() => {
    refused = send_login("/join", "bo@example.com", "a long password")
    expect refused.status() == 400 and refused.text_at("error") == "bad_name"
    expect send_login("/login", "bo@example.com", "a long password").status() == 401
  })
}

test "whoever can sign up can be added to a team, and taken off it" (parts: NameParts)
    with scenarios {
  name = parts.map(part => spelling(part)).join("")
  with_server(() => {
    joined = send_login("/join", name, "a long password")
    if parts.all(part => part is :word | :capitals | :accent) and not parts.is_empty() {
      expect joined.status() == 200
    } else if joined.status() == 400 {
      return
    }

    (ann, newcomer) = (sign_up("ann"), as_user("newcomer").with_login(joined))
    path = investigate(ann)
    expect ann.put("{path}/team/{name.percent_encode()}", "").status() == 204
    expect newcomer.get(path).text_at("team.1.name") == name
    expect ann.delete("{path}/team/{name.percent_encode()}").status() == 204
    expect newcomer.get(path).status() == 404
  })
}
