// The rankings, which anyone who is signed in may see. Moderators may narrow them to one editor's
// fights.
import error
import json { Json }
import server/http { Later, MaybeStaff, Request, Staff }
import server/verbs { Verbs }
import ../history { Alias }
import ../paging { Place, Portion }
import ../queries { Limit }
import ../state { State, database }
import ../summaries { Summary }

// A read of an editor's list may go through all of their pages.
pub fn add_routes(edit router: http.Router<Text>) {
  router.with(queries.long_read, group => group.read("GET /rankings", list_rankings))
}

data Wanted { editor: Alias?, from: Text = "", limit: Limit = 50 }
Wanted is http.Query { null_is_none = false }

pub data RankedPage is Json { page: Text, score: Int, disputes: Int, revisions: Int }
pub type Rankings = Portion<RankedPage>

// A member who may not pass `editor` gets 403 even if the query has an unknown field. So unlike the
// other lists, this one reads the fields that it knows before it refuses the rest.
fn list_rankings(caller: MaybeStaff<Text>, request: Request, query: Later<Wanted>) -> Rankings {
  Wanted { editor, from, limit } = query.read()
  if editor is some(alias) {
    moderator =
      caller.staff else fail error.forbidden("only a moderator can see an editor's fights")
    queries.refuse_unknown_fields<Wanted>(request)
    after = paging.read_cursor(:fights(alias), from)
    database.read(request, state => fights_reply(state, after, limit, alias, moderator))
  } else {
    queries.refuse_unknown_fields<Wanted>(request)
    after = paging.read_cursor(:rankings, from)
    database.read(request, state => rankings_reply(state, after, limit))
  }
}

// privacy.stet proves that this gives away no alias, so put any new logic for other members here.
pub fn rankings_reply(state: State, after: Place?, limit: Limit) -> Rankings {
  // Each page is shown with its own summary.
  claim every ranked in result.pages {
    state.summary(ranked.page) is some(summary)
      and ranked.score == summary.score
      and ranked.disputes == summary.disputes
      and ranked.revisions == summary.revisions
  }

  paging.portion_of(
    :rankings,
    limit,
    at_most => state.rankings(after, at_most).map(((page, summary)) => ranked_page(page, summary)),
    RankedPage.place,
  )
}

fn RankedPage.place(self) -> Place { Place { count: @score, page: @page } }

fn ranked_page(page: Str, summary: Summary) -> RankedPage {
  RankedPage {
    page,
    score: summary.score,
    disputes: summary.disputes,
    revisions: summary.revisions,
  }
}

fn fights_reply(
  state: State,
  after: Place?,
  limit: Limit,
  editor: Str,
  moderator: Staff<Text>,
) -> Rankings {
  // The editor is a side on each page, which is shown with its own summary.
  claim every ranked in result.pages {
    state.is_side(ranked.page, editor)
      and state.summary(ranked.page) is some(summary)
      and ranked.score == summary.score
      and ranked.disputes == summary.disputes
      and ranked.revisions == summary.revisions
  }

  // A list that fits in one reply has all of the ranked pages on which they're a side.
  claim if after is none and result.next is none {
    every page: Text {
      if state.is_side(page, editor) and state.summary(page) is not none {
        any ranked in result.pages { ranked.page == page }
      }
    }
  }

  paging.portion_of(
    :fights(editor),
    limit,
    at_most => state.fought_pages(editor, after, at_most, moderator)
      .map(page => ranked_page(page, state.summary_of(page))),
    RankedPage.place,
  )
}
