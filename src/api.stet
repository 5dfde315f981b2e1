// The inputs, replies and refusals that several routes share.
import error { Sentence }
import json { Json }
import sql { Row }
import server/http
import server/owned
import ./price_book { Code }

pub data Added is Json, Row { id: Int }

// The tasks of one work order or one claim.
pub type Tasks = List<Code> where 1 <= it.size <= 100

// Reads a list's `after` and `limit` from the query string.
pub type Paging = owned.Wanted<100>

pub data Filter is http.Query { incident_id: Int? = none, crew_id: Int? = none }

pub fn Filter.apply<T: sql.Named>(self, take rows: sql.Rows<T>) -> sql.Rows<T> {
  if @incident_id is some(id) { rows = rows.where("incident_id = {id}") }
  if @crew_id is some(id) { rows = rows.where("crew_id = {id}") }
  rows
}

// For a field that's well formed, but doesn't make sense.
pub fn refuse(field: Str, take reason: Sentence, code: Sentence) -> error.Error {
  error.with_field(error.new(422, reason, code), field)
}
