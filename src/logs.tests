// Writes logs for the tests. It spells out the JSON, so that it shares no mistake with the reader.
import json
import ./events { Outcome }

// A student's events on one exercise. Each has its time of day, and its fields from those below.
pub fn log_of(student: Str, exercise: Str, events: [(Str, Str)]) -> Text {
  events.map(((at, fields)) => log_line("2027-01-05T{at}Z", student, exercise, fields)).join("")
}

pub fn log_line(time: Str, student: Str, exercise: Str, fields: Str) -> Text {
  owner = "\"student\":{json.quote(student)},\"exercise\":{json.quote(exercise)}"
  "\{\"time\":\"{time}\",{owner},{fields}}\n"
}

// The fields of a snapshot. Here and below, a field that has its default is left out.
pub fn snapshot(text: Str) -> Text { "\"type\":\"snapshot\",\"text\":{json.quote(text)}" }

pub fn edits(offset: Int, deleted: Int, inserted: Str) -> Text {
  var fields = "\"type\":\"edit\",\"offset\":{offset}"
  if deleted > 0 { fields.add(",\"deleted\":{deleted}") }
  if not inserted.is_empty() { fields.add(",\"inserted\":{json.quote(inserted)}") }
  fields
}

// Each of the `errors` comes from `error_on`.
pub fn runs(
  outcome: Outcome,
  errors: [Str] = [],
  skipped: [Int] = [],
  checked_all: Bool = false,
) -> Text {
  var fields = "\"type\":\"run\",\"outcome\":\"{outcome.name}\""
  if not errors.is_empty() { fields.add(",\"errors\":[{errors.join(",")}]") }
  if not skipped.is_empty() { fields.add(",\"skipped\":{skipped}") }
  if checked_all { fields.add(",\"checked_all\":true") }
  fields
}

pub fn error_on(line: Int, kind: Str, message: Str, calls: [Int] = []) -> Text {
  var fields = "\"line\":{line},\"kind\":{json.quote(kind)}"
  if not message.is_empty() { fields.add(",\"message\":{json.quote(message)}") }
  if not calls.is_empty() { fields.add(",\"calls\":{calls}") }
  "\{{fields}}"
}

// The commonest errors in the tests, as Python words them.
pub fn name_error(line: Int, name: Str, calls: [Int] = []) -> Text {
  error_on(line, "NameError", "name '{name}' is not defined", calls)
}

pub fn zero_division(line: Int, calls: [Int] = []) -> Text {
  error_on(line, "ZeroDivisionError", "division by zero", calls)
}

pub fn index_error(line: Int) -> Text { error_on(line, "IndexError", "list index out of range") }
