// The `next` and `from` of the lists of pages. The store's own cursors won't do, since it starts
// again from one that it doesn't know.
import codec
import crc
import error
import ./state { Place }

pub type Listing = rankings | queue | fights(editor: Text)

fn Listing.label(self) -> Text {
  match self {
    :rankings => "rankings"
    :queue => "queue"
    :fights(editor) => "fights of {editor}"
  }
}

// `count` is what the list is sorted by. The checksum tells a cursor from a damaged one, and from
// another list's. It needn't be secret, since a caller may start anywhere in a list.
pub fn after(listing: Listing, count: Int, page: Str) -> Text {
  place = "{count}.{codec.base64_url(page)}"
  "{place}.{crc.crc32(0, "{place} {listing.label()}").hex(8)}"
}

// Returns the place to go on after, or none for the start.
pub fn read(listing: Listing, from: Str) -> Place? {
  // Only an empty `from` starts a list, and any other has to be that list's cursor for the place.
  claim if succeeds {
    match result {
      some((negated, page)) => from == after(listing, -negated, page)
      none => from.is_empty()
    }
  }

  claim if from.is_empty() { succeeds and result is none }

  if from.is_empty() { return none }
  if parse(from) is some((count, page)) and from == after(listing, count, page) {
    return (-count, page)
  }

  fail error.with_field(error.bad_request("it has to be this list's own next"), "from")
}

fn parse(cursor: Str) -> (Size, Text)? {
  [digits, encoded, _] = cursor.split('.').list() else return none
  title = try codec.from_base64(encoded)
  (try Size.of(try digits.to_int()), try title.into_text())
}
