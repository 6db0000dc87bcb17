// Compares the tracking with a model whose lines know who they are, so it has no tracking to do.
// Its lines all differ, and are typed over and dragged. program.tests has repeats and calls.
import ./events { Diagnostic, Outcome }
import ./replay
import ./session { Session }
import ./tracker { histories }

// A run stops at the first line that's misspelled, or if there's none, at the first that crashes.
type Flaw = sound | misspelled | crashing
data ModelLine { name: Int, flaw: Flaw }
data ModelError { name: Int, flaw: Flaw, message: Text, history: Text }
type Row = Int where 0 <= it <= 5

type Step =
  | paste_line(Row, Flaw)
  | type_line(Row, Flaw)
  | change(Row, Flaw)  // The whole line is typed over.
  | amend(Row, Flaw)   // Just its last word is.
  | move(Row, Row)
  | drag(Row, Row)  // The line is put in its new place before it's taken from its old one.
  | delete_sound_line(Row)
  | run

type Model {
  session: Session = Session(""),
  lines: List<ModelLine> = [],
  errors: List<ModelError> = [],
  runs: Int = 0,
  last_run: List<ModelLine> = [],
  moved: Set<Int> = Set(),  // The names of the lines that were moved since then.
  typed_over: Set<Int> = Set(),
}

fn ModelLine.text(self) -> Text { "line{@name} {@flaw.name}\n" }

fn Model.offset(self, row: Int) -> Int { @lines[..row].sum(line => line.text().size) }

fn Model.insert(edit self, row: Int, line: ModelLine, key_by_key: Bool = false) {
  at = min(row, @lines.size)
  offset = @offset(at)
  text = line.text()
  if key_by_key {
    for key in 0..text.size { @session.splice(offset + key, 0, text[key..key + 1]) }
  } else {
    @session.splice(offset, 0, text)
  }

  @lines.insert(at, line)
}

fn Model.remove(edit self, row: Int) -> ModelLine {
  offset = @offset(row)
  @session.splice(offset, @lines[row].text().size, "")
  @moved.add(@lines[row].name)
  @lines.remove(row)
}

fn Model.is_new(self, line: ModelLine) -> Bool { not @last_run.any(was => was.name == line.name) }

// If the error's line was typed over, and the line in this row was written with it, returns the
// lines between the two.
fn Model.written_with(self, error: ModelError, row: Int) -> List<ModelLine>? {
  own = try @lines.find_where(line => line.name == error.name)
  is_rewritten = @typed_over.has(error.name) and not @last_run.has(@lines[own])
  if not is_rewritten or not @is_new(@lines[row]) { return none }

  between = copy @lines[min(own, row) + 1..max(own, row)]
  is_beside =
    between.all(line => @is_new(line) or @moved.has(line.name) or @typed_over.has(line.name))
  if is_beside { between } else { none }
}

// Returns the message for a run that stops in this row. If an open error has that message, and the
// line was written in place of its own, it goes there.
fn Model.stop_in(edit self, row: Int) -> Text {
  for at in 0..@errors.size {
    error = @errors[at]
    if error.history.contains("F") or error.flaw != @lines[row].flaw { continue }

    // Beyond another line that was typed over, it could be in either's place.
    between = @written_with(error, row) else continue
    if between.any(line => @typed_over.has(line.name)) { return "run {@runs}" }

    if error.message == "usual" {
      @errors[at].name = @lines[row].name
      break
    }
  }

  "usual"
}

fn Model.run(edit self) {
  stop = @lines.find_where(line => line.flaw is :misspelled)
    else @lines.find_where(line => line.flaw is :crashing)
  stopped_at = stop.map(row => @lines[row])
  message = if stop is some(row) { @stop_in(row) } else { "" }
  var is_known = false
  for edit error in @errors {
    row = @lines.find_where(line => line.name == error.name)
    letter = if error.history.contains("F") {
      "."
    } else if stopped_at == ModelLine { name: error.name, flaw: error.flaw } {
      is_known = true
      error.message = message
      "x"
    } else if stop is some(stop_row) and stopped_at is some(line) and row is some(error_row) {
      is_past = if line.flaw == error.flaw { stop_row > error_row } else { line.flaw is :crashing }
      if is_past { "F" } else { "h" }
    } else {
      "F"
    }

    error.history.add(letter)
  }

  if stop is some(row) and stopped_at is some(line) {
    outcome: Outcome = if line.flaw is :misspelled { :syntax_error } else { :runtime_error }
    @session.run(outcome, [Diagnostic { line: row + 1, kind: line.flaw.name, message }])
    if not is_known {
      @errors.push(ModelError {
        name: line.name,
        flaw: line.flaw,
        message,
        history: ".".repeat(@runs) + "x",
      })
    }
  } else {
    @session.run(:finished)
  }

  @runs += 1
  @last_run = @lines
  @moved.clear()
  @typed_over.clear()
}

fn Model.has_open_error(self, line: ModelLine) -> Bool {
  @errors.any(error => error.name == line.name and not error.history.contains("F"))
}

fn Model.take_step(edit self, number: Int, step: Step) {
  match step {
    :paste_line(row, flaw) => @insert(row, ModelLine { name: number, flaw })
    :type_line(row, flaw) => @insert(row, ModelLine { name: number, flaw }, key_by_key: true)
    :change(row, flaw) => if @lines.get(row) is some(line) {
      @session.replace("line{line.name} {line.flaw.name}", "line{line.name} {flaw.name}")
      if flaw != line.flaw { @typed_over.add(line.name) }
      @lines[row].flaw = flaw
    }
    :amend(row, flaw) => if @lines.get(row) is some(line) {
      size = line.flaw.name.size
      @session.splice(@offset(row + 1) - 1 - size, size, flaw.name)
      @lines[row].flaw = flaw
    }
    :move(from, to) => if from < @lines.size {
      line = @remove(from)
      @insert(to, line)
    }
    :drag(from, to) => if @lines.get(from) is some(line) {
      @insert(to, line)
      _ = @remove(if to <= from { from + 1 } else { from })
    }
    :delete_sound_line(row) => if @lines.get(row) is some(line) and not @has_open_error(line) {
      _ = @remove(row)
    }
    :run => @run()
  }
}

test "errors live as they do in a model whose lines know who they are" (steps: List<Step>) {
  var model = Model {}
  for number, step in steps { model.take_step(number, step) }
  model.run()
  expect histories(model.session) == model.errors.map(error => error.history)
}

type Rearranging = change(Row, Flaw) | amend(Row, Flaw) | move(Row, Row) | drag(Row, Row)

test "every line is followed, however often it's moved and changed between two runs" (
  steps: List<Rearranging>,
) {
  var model = Model {}
  for name in 0..6 { model.insert(name, ModelLine { name, flaw: :crashing }) }
  model.run()
  for step in steps {
    model.take_step(0, match step {
      :change(row, flaw) => Step.change(row, flaw)
      :amend(row, flaw) => Step.amend(row, flaw)
      :move(from, to) => Step.move(from, to)
      :drag(from, to) => Step.drag(from, to)
    })
  }

  model.run()
  places = replay.replay(model.session.events).runs[1].line_map.places
  for row, line in model.lines {
    expect places[line.name].line == row and not places[line.name].is_removed
  }
}
