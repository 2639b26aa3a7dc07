// What moderators see of a page's disputes and revisions.
import json
import server/scenarios
import ../evidence { DisputeReport }
import ../main { with_server }
import ../samples { history_of }
import ./steps { add_history, new_moderator, post, short_war, sign_up }

test "a moderator sees the opposing sides and their revisions" with scenarios {
  with_server(() => {
    moderator = new_moderator("mod")
    add_history("AC/DC", short_war, first: 10, step: 10)
    add_history("Calm", "ann:a bo:b ann:a")

    reply = moderator.get("/disputes?page=AC/DC")
    expect reply.int_at("disputes.size") == 1 and reply.int_at("disputes.0.rounds") == 2
    expect reply.json_at("disputes.0.sides.0")
      == `{"editor":"ann","reverts":[`
        + `{"sequence":40,"restored":20,"undid":[30]},{"sequence":60,"restored":40,"undid":[50]}]}`
    expect reply.json_at("disputes.0.sides.1")
      == `{"editor":"bo","reverts":[`
        + `{"sequence":30,"restored":10,"undid":[20]},{"sequence":50,"restored":30,"undid":[40]}]}`
    expect moderator.get("/disputes?page=Calm").body == `{"page":"Calm","disputes":[]}`
    expect moderator.get("/disputes?page=AC").status() == 404
  })
}

test "a moderator sees each of two fights, whichever way round they were posted" with scenarios {
  with_server(() => {
    moderator = new_moderator("mod")
    history = history_of("cy:a" + " ann:b bo:a di:c ed:a".repeat(3))
    for at, revision in history {
      expect post("Forward", at + 1, revision.editor, revision.fingerprint).status() == 201
    }

    for at, revision in reverse history {
      expect post("Backward", at + 1, revision.editor, revision.fingerprint).status() == 201
    }

    for rank, page in ["Backward", "Forward"] {
      expect moderator.get("/rankings").int_at("pages.{rank}.score") == 4
      reply = moderator.get("/disputes?page={page}")
      disputes = json.decode<List<DisputeReport>>(reply.json_at("disputes"))
      expect disputes.map(dispute => dispute.rounds) == [2, 2]
      sides = disputes.flat_map(dispute => dispute.sides)
      expect sides.map(side => "{side.editor} {side.reverts.map(revert => revert.sequence)}")
        == ["ann [6, 10]", "bo [3, 7, 11]", "di [8, 12]", "ed [5, 9, 13]"]
    }
  })
}

test "a moderator reads a page's history, with what each revision restored and who undid it"
    with scenarios {
  with_server(() => {
    moderator = new_moderator("mod")
    add_history("Tea", "ann:a vandal:x bo:a", first: 10, step: 10)

    first = moderator.get("/revisions?page=Tea&limit=2")
    expect first.int_at("revisions.size") == 2 and first.int_at("next") == 30
    expect first.json_at("revisions.1")
      == `{"sequence":20,"editor":"vandal","fingerprint":"x","restored":null,"undone_by":30}`

    rest = moderator.get("/revisions?page=Tea&from=30")
    expect rest.json_at("next") == "null"
    expect rest.json_at("revisions")
      == `[{"sequence":30,"editor":"bo","fingerprint":"a","restored":10,"undone_by":null}]`
    expect moderator.get("/revisions?page=Tea&from=31").json_at("revisions") == "[]"
    expect moderator.get("/revisions?page=Coffee").status() == 404
    expect sign_up("pat").get("/revisions?page=Tea").status() == 403
  })
}
