// What the routes' requests, limits and replies have in common.
import error
import json { Json }
import sql { Row }
import server/owned
import ./names

// Reads a list's `after` and `limit` from the query string.
pub type Paging = owned.Wanted<100>

// Says why something was done: a note, a revision's reference or a withdrawal's reason.
pub type Explanation = Text
  where it.char_count() <= 2000 and names.is_visible(it),
    "must have 1 to 2,000 characters, and a visible one"

// The CPU time for a withdrawal, a survey or a correction, each of which may try sightings against
// the ranges of restored species. There can be 100 of those with 1,000 ranges each, which is more
// than one revision can introduce, and takes longer than a request's usual 250 ms.
pub const range_matching_cpu = 3s

pub data Added is Json, Row { id: Int }

// The request is well formed, but what `field` says can't be accepted.
pub fn refused(field: Str, reason: error.Sentence, code: error.Sentence) -> error.Error {
  error.with_field(error.new(422, reason, code), field)
}
