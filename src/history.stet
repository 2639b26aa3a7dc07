// What the feed says about a page.

pub type Title = Text where 1 <= it.size <= 512
pub type Alias = Text where 1 <= it.size <= 256
pub type Fingerprint = Text where 1 <= it.size <= 256

// A revision's place in its page's history. The numbers needn't be consecutive.
pub type Sequence = Int where it >= 0

// A page's history is a list of these, in the order of their sequence numbers.
pub data Revision { editor: Alias, fingerprint: Fingerprint }

// A page's history, with the sequence number of the revision at each position.
pub data NumberedHistory { sequences: List<Int>, revisions: List<Revision> }
  where sequences.size == revisions.size
