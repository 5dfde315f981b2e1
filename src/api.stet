// The inputs, replies and refusals that several routes share.
import error { Sentence }
import json { Json }
import sql { Row }
import ./price_book { Code }

pub data Added is Json, Row { id: Int }

// The tasks of one work order, claim or rejection.
pub type Tasks = List<Code> where 1 <= it.size <= 100

// For a field that's well formed, but doesn't make sense.
pub fn refuse(field: Str, take reason: Sentence, code: Sentence) -> error.Error {
  error.with_field(error.new(422, reason, code), field)
}
