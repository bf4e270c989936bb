// Signing up, and logging in and out.
import json
import server/scenarios { anonymous, as_user }
import ./helpers { investigate, sign_up, with_server }

type NamePart = word | capitals | accent | domain | at | space | slash | percent | dot
type NameParts = List<NamePart> where it.size <= 4

table spelling(part: NamePart) -> Str {
  :word     => "bo"
  :capitals => "CY"
  :accent   => "é"
  :domain   => "@example.com"
  :at       => "@"
  :space    => " "
  :slash    => "/"
  :percent  => "%41"
  :dot      => "."
}

test "a name that looks like an email address is refused, since no lead could add it"
    with scenarios {
  with_server(() => {
    login = `{"name":"bo@example.com","password":"a long password"}`
    refused = anonymous().post("/join", login)
    expect refused.status() == 400 and refused.text_at("error") == "bad_name"
    expect anonymous().post("/login", login).status() == 401
  })
}

test "whoever can sign up can be added to a team, and taken off it" (parts: NameParts)
    with scenarios {
  name = parts.map(part => spelling(part)).join("")
  with_server(() => {
    login = json.object().put("name", name).put("password", "a long password").finish()
    joined = anonymous().post("/join", login)
    if parts.all(part => part is :word | :capitals | :accent) and not parts.is_empty() {
      expect joined.status() == 200
    } else if joined.status() == 400 {
      return
    }

    (ann, newcomer) = (sign_up("ann"), as_user("newcomer").with_login(joined))
    path = investigate(ann)
    expect ann.put("{path}/team/{name.percent_encode()}", "").status() == 204
    expect newcomer.get(path).text_at("team.1.name") == name
    expect ann.delete("{path}/team/{name.percent_encode()}").status() == 204
    expect newcomer.get(path).status() == 404
  })
}
