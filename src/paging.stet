// Paging through the three lists of pages: the rankings, an editor's fights and the queue. The
// store's own cursors won't do, since it starts again from one that it doesn't know.
import codec
import crc
import error
import json { Json }
import ./queries { Limit }

pub type Listing = rankings | queue | fights(editor: Text)

fn Listing.label(self) -> Text {
  match self {
    :rankings => "rankings"
    :queue => "queue"
    :fights(editor) => "fights of {editor}"
  }
}

// Where a page comes in a list. `count` is its score, or in the queue its open rounds. The highest
// count comes first, and ties go by title.
pub data Place { count: Int, page: Text }

// One reply's worth of a list. `next` is none if the list ends here.
pub data Portion<T> { pages: List<T>, next: Text? }
pub Portion<T: Json> is Json { writes_null = true }

// `find` returns up to the given number of the list's pages. Asking it for one more than fits shows
// whether there's a `next`.
pub fn portion_of<T>(
  listing: Listing,
  limit: Limit,
  find: fn(Size) -> List<T>,
  place_of: fn(T) -> Place,
) -> Portion<T> {
  var pages = find(limit + 1)
  if pages.size <= limit { return Portion { pages, next: none } }
  pages.truncate(limit)
  next = cursor_for(listing, place_of(pages[limit - 1]))
  Portion { pages, next }
}

// The checksum tells a cursor from a damaged one, and from another list's. It needn't be secret,
// since a caller may start anywhere in a list.
pub fn cursor_for(listing: Listing, place: Place) -> Text {
  written = "{place.count}.{codec.base64_url(place.page)}"
  "{written}.{crc.crc32(0, "{written} {listing.label()}").hex(8)}"
}

// Returns the place of the last page that the caller has seen, or none for the start.
pub fn read_cursor(listing: Listing, from: Str) -> Place? {
  // Only an empty `from` starts a list, and any other has to be that list's cursor for the place.
  claim if succeeds {
    match result {
      some(place) => from == cursor_for(listing, place)
      none => from.is_empty()
    }
  }

  claim if from.is_empty() { succeeds and result is none }

  if from.is_empty() { return none }
  if parse(from) is some(place) and from == cursor_for(listing, place) { return place }
  fail error.with_field(error.bad_request("it has to be this list's own next"), "from")
}

fn parse(cursor: Str) -> Place? {
  [digits, encoded, _] = cursor.split('.').list() else return none
  title = try codec.from_base64(encoded)
  Place { count: try Size.of(try digits.to_int()), page: try title.into_text() }
}
