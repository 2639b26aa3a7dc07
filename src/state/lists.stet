// Finds the pages in the rankings, the queue and an editor's list. Each lookup returns up to
// `at_most` pages that come after the place `after`, in order.
part of state

// An index goes from its lowest key up, so its keys have the count negated.
fn index_key(place: Place) -> (Int, Str) { (-place.count, place.page) }

pub fn State.rankings(self, after: Place?, at_most: Size) -> List<(Text, Summary)> {
  @summaries.all_by(it => it.rank).after(after.map(index_key)).limit(at_most).to_list()
}

// Each page comes with its open rounds.
pub fn State.queue(
  self,
  after: Place?,
  at_most: Size,
  _moderator: Staff<Text>,
) -> List<(Text, Int)> {
  rows = @open_rounds.all_by(it => it.queue).after(after.map(index_key)).limit(at_most).to_list()
  rows.map(((page, open)) => (page, Int(open)))
}

// Call this for a page that's known to have a dispute.
pub fn State.summary_of(self, page: Str) -> Summary {
  @summaries.get(page) else panic("a page with a dispute isn't ranked")
}

// These are the ranked pages on which `editor` is a side. That shows who is on a side, so it takes
// a moderator.
pub fn State.fought_pages(
  self,
  editor: Str,
  after: Place?,
  at_most: Size,
  _moderator: Staff<Text>,
) -> List<Text> {
  claim every page in result { @is_side(page, editor) }

  // A list that isn't full has missed nothing.
  claim result.size == at_most or every page: Text {
    if @is_side(page, editor) and @comes_after(page, after) { result.has(page) }
  }

  // An editor with many pages usually has enough of them close by. Looking any further than they
  // have pages would cost more than sorting those.
  total = @sides.count_by(it => it.editor, editor)
  var nearby = List<Text>()
  for row in @summaries.all_by(it => it.rank).after(after.map(index_key)).limit(total) {
    if @sides.has((row.key(), editor)) { nearby.push(row.key()) }
    if nearby.size == at_most { return nearby }
  }

  @sorted_places(editor, after).first_items(at_most).map(place => place.page)
}

pub spec fn State.comes_after(self, page: Str, after: Place?) -> Bool {
  summary = @summary(page) else return false
  last = after else return true
  summary.score < last.count or (summary.score == last.count and page > last.page)
}

fn State.sorted_places(self, editor: Str, after: Place?) -> List<Place> {
  claim every place in result { @is_side(place.page, editor) }
  claim every page: Text {
    if @is_side(page, editor) and @comes_after(page, after) {
      any place in result { place.page == page }
    }
  }

  var places = List<Place>()
  keys = @sides.all_with_key(it => it.editor, editor).keys()
  for at, (page, _) in keys {
    invariant every place in places { @is_side(place.page, editor) }
    invariant every done in 0..at {
      if @comes_after(keys[done].0, after) {
        any place in places { place.page == keys[done].0 }
      }
    }

    place = Place { count: @summary_of(page).score, page }
    if after is some(last) and index_key(place) <= index_key(last) { continue }
    places.push(place)
  }

  places.sort_by(index_key)
  places
}
