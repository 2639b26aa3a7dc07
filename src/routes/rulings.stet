// The routes by which moderators rule on disputes, and read each other's rulings.
import error
import json { Json }
import server/http { Later, Request, Response, Staff }
import server/verbs { Verbs }
import ../history { Alias, Sequence, Title }
import ../queries { Limit }
import ../rulings { Decision, Note, Pair, Ruling }
import ../state { RulingRefusal, database }

// A ruling scores its page, so it gets as much CPU time as the feed's posts do.
pub fn add_routes(edit router: http.Router<Text>) {
  router.with(http.Options { cpu: 1s }, group => group.write("POST /rulings", post_ruling))
  router.read("GET /rulings", list_rulings)
}

type VerdictName = settled | ignored | reopened
type Editors = List<Alias> where it.size == 2 and it[0] != it[1], "must be two different aliases"

data PostedRuling is Json {
  page: Title,
  editors: Editors?,
  verdict: VerdictName,
  through: Sequence?,
  note: Note?,
}

fn PostedRuling.decision(self) -> Decision {
  editors = @editors.map(aliases => pair_of(aliases))
  match (@verdict, @through, editors) {
    (:settled, some(through), _) => Decision { editors, verdict: :settled(through) }
    (:settled, none, _) => fail error.bad_request("settled needs through")
    (_, some(_), _) => fail error.bad_request("only settled takes through")
    (_, _, none) => fail error.bad_request("only settled may omit editors")
    (:ignored, _, _) => Decision { editors, verdict: :ignored }
    (:reopened, _, _) => Decision { editors, verdict: :reopened }
  }
}

fn pair_of(editors: Editors) -> Pair {
  (one, other) = (editors[0], editors[1])
  if one < other { Pair { first: one, second: other } } else { Pair { first: other, second: one } }
}

data Receipt is Json { number: Int }

fn post_ruling(moderator: Staff<Text>, request: Request, posted: PostedRuling) -> Response {
  decision = posted.decision()
  database.write(request, moderator, (state, tx) => {
    member = tx.members.get(tx.user_id) else panic("the store has checked that they're signed in")
    ruling = Ruling {
      decision,
      note: posted.note,
      member_id: member.id,
      by: member.name,
      at: tx.now,
    }

    filed = state.add_ruling(posted.page, ruling) catch refusal { fail error_for(refusal) }
    match filed {
      :added(number) => http.json_of(201, Receipt { number })
      :repeated(number) => http.json_of(200, Receipt { number })
    }
  })
}

fn error_for(refusal: RulingRefusal) -> error.Error {
  match refusal {
    :unknown_page => error.not_found()
    :no_dispute => error.conflict("there's no such dispute on the page", code: "no_dispute")
    :unknown_revision => error.conflict("the page has no such revision", code: "unknown_revision")
    :rulings_full => error.conflict("the page can't hold any more rulings", code: "rulings_full")
  }
}

data WantedRulings is http.Query { page: Title, from: Sequence = 0, limit: Limit = 50 }

data RulingReport {
  number: Int,
  editors: List<Text>?,
  verdict: VerdictName,
  through: Int?,
  note: Text?,
  by: Text,
  at: Int,
}

RulingReport is Json { writes_null = true }

data Rulings { page: Text, rulings: List<RulingReport>, next: Int? }
Rulings is Json { writes_null = true }

fn list_rulings(moderator: Staff<Text>, request: Request, query: Later<WantedRulings>) -> Rulings {
  WantedRulings { page, from, limit } = queries.read(request, query)
  database.read(request, state => {
    found = error.found(state.numbered_rulings(page, from, limit + 1, moderator))
    Rulings {
      page,
      rulings: found.first_items(limit).map(((number, ruling)) => report_ruling(number, ruling)),
      next: found.get(limit).map(((number, _)) => number),
    }
  })
}

fn report_ruling(number: Int, ruling: Ruling) -> RulingReport {
  Decision { editors, verdict } = ruling.decision
  RulingReport {
    number,
    editors: if editors is some(pair) { [pair.first, pair.second] } else { none },
    verdict: match verdict {
      :settled(_) => :settled
      :ignored => :ignored
      :reopened => :reopened
    },
    through: if verdict is :settled(through) { through } else { none },
    note: ruling.note,
    by: ruling.by,
    at: ruling.at.seconds(),
  }
}
