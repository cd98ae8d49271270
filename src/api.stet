// What the routes' requests and replies have in common.
import error
import json { Json }
import sql { Row }
import server/owned
import ./names

// Reads a list's `after` and `limit` from the query string.
pub type Paging = owned.Wanted<100>

// Says why something was done: a note, a revision's reference or a withdrawal's reason.
pub type Explanation = Text
  where it.char_count() <= 2000 and names.is_visible(it),
    "must have 1 to 2,000 characters, and a visible one"

pub data Added is Json, Row { id: Int }

// The request is well formed, but what `field` says can't be accepted.
pub fn refused(field: Str, reason: error.Sentence, code: error.Sentence) -> error.Error {
  error.with_field(error.new(422, reason, code), field)
}
