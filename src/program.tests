// Compares the tracking with a model of a student's program, whose lines know who they are. It has
// repeated and blank lines, functions that call each other, and blocks that get moved and indented.
import ./replay
import ./session { Session }
import ./tracker

// The parts of the file, from the top. A call only goes to a later one here, so none is recursive.
type Part = main | above | below
const file_order: [Part; 3] = [:above, :main, :below]

// There are few statements, so that many lines are alike.
table Statement | text: Str     | callee: Part? {
  blank         | ""            | none
  sound         | "x = 1"       | none
  crashing      | "x = y"       | none
  misspelled    | "x = ("       | none
  call_above    | "x = above()" | :above
  call_below    | "x = below()" | :below
}

// `written_for` is the first run that had the line's statement.
data Line { name: Int, statement: Statement, indent: Int = 0, written_for: Int }

fn Line.text(self) -> Text { "{"  ".repeat(@indent)}{@statement.text}\n" }

fn statements_of(lines: [Line]) -> List<Statement> { lines.map(line => line.statement) }

// `path` names the calls that led to an error when it last showed, and then its own line.
data Flaw { statement: Statement, path: List<Int>, shown_in: List<Int>, fixed_in: Int? = none }

type Program {
  session: Session = Session("def above():\ndef main():\ndef below():\n"),
  parts: List<List<Line>> = [[], [], []],
  names: Int = 0,
  flaws: List<Flaw> = [],
  rows: List<Map<Int, Int>> = [],  // For each run, where each line was, by its name.
  cut: List<Statement> = [],       // Since the last run.
  written: List<Statement> = [],
}

// Each part has a heading, and then its lines.
fn Program.row(self, part: Part, at: Int) -> Int {
  above = file_order[..file_order.find(part) else 0]
  above.sum(other => 1 + @parts[Int(other)].size) + 1 + at
}

fn Program.offset(self, part: Part, at: Int) -> Int {
  @session.text.lines()[..@row(part, at)].sum(line => line.size + 1)
}

fn Program.line(self, name: Int) -> Line {
  @parts.flat_map(lines => copy lines).first_where(line => line.name == name)
    else panic("it's there")
}

fn Program.new_line(edit self, statement: Statement) -> Line {
  @names += 1
  Line { name: @names, statement, written_for: @rows.size }
}

// Every line that a run of this part would reach if nothing crashed, in order, each after its
// calls.
fn Program.paths(self, part: Part) -> List<List<Int>> {
  var paths = List<List<Int>>()
  for line in @parts[Int(part)] {
    if line.statement.callee is some(callee) and Int(callee) > Int(part) {
      for inner in @paths(callee) { paths.push([line.name] + inner) }
    }

    paths.push([line.name])
  }

  paths
}

fn own_line(path: [Int]) -> Int { path[path.size - 1] }

// Runs the program. It stops at the first misspelled line, or else at the first that crashes.
fn Program.run(edit self) {
  var rows = Map<Int, Int>(), parsed = List<List<Int>>()
  for part in file_order {
    for at, line in @parts[Int(part)] {
      rows[line.name] = @row(part, at)
      parsed.push([line.name])
    }
  }

  typo = parsed.find_where(path => @line(own_line(path)).statement is :misspelled)
  paths = if typo is none { @paths(:main) } else { parsed }
  stop = typo else paths.find_where(path => @line(own_line(path)).statement is :crashing)
  if stop is some(at) {
    numbers = paths[at].map(name => rows[name] + 1)
    if typo is none {
      @session.crash(own_line(numbers), calls: numbers[..numbers.size - 1])
    } else {
      @session.syntax_error(own_line(numbers))
    }

    @show(paths[at])
  } else {
    @session.run(:finished)
  }

  run = @rows.size
  reached = paths[..stop else paths.size]
  for edit flaw in @flaws {
    is_past = if flaw.statement is :misspelled {
      typo is none or reached.has(flaw.path)
    } else {
      typo is none and reached.has(flaw.path)
    }

    if is_past and flaw.fixed_in is none and not flaw.shown_in.has(run) { flaw.fixed_in = run }
  }

  @rows.push(rows)
  @cut.clear()
  @written.clear()
}

fn Program.show(edit self, path: [Int]) {
  line = @line(own_line(path))
  run = @rows.size
  is_on_line = @flaws.map(flaw => own_line(flaw.path) == line.name)

  // An open error also goes to a newly written line that has its old text, unless its own does.
  can_be_carried = @flaws.map(flaw => {
    @line_is_mended(flaw) and flaw.shown_in.all(shown => shown < line.written_for)
  })

  open = List.filled_by(@flaws.size, at => at).filter(at => {
    @flaws[at].fixed_in is none and @flaws[at].statement == line.statement
  })

  if (open.first_where(at => is_on_line[at]) else open.first_where(at => can_be_carried[at]))
      is some(at) {
    @flaws[at].path = copy path
    @flaws[at].shown_in.push(run)
  } else {
    @flaws.push(Flaw { statement: line.statement, path: copy path, shown_in: [run] })
  }
}

fn Program.line_is_mended(self, flaw: Flaw) -> Bool {
  flaw.fixed_in is none and @line(own_line(flaw.path)).statement != flaw.statement
}

// Whether an open error is on this line, or was reached through it.
fn Program.leads_to_error(self, line: Line) -> Bool {
  @flaws.any(flaw => flaw.fixed_in is none and flaw.path.has(line.name))
}

// If a line is cut, and one like it is cut or written before the next run, the log doesn't say
// which was pasted where. So the student runs the code between two such steps.
fn Program.keep_apart(edit self, cut: [Statement] = [], written: [Statement] = []) {
  cuts = cut.filter(statement => statement is not :blank)
  writes = written.filter(statement => statement is not :blank)
  if (cuts + writes).any(each => @cut.has(each)) or cuts.any(each => @written.has(each)) { @run() }

  @cut.extend(cuts)
  @written.extend(writes)
}

// Replaces some lines in one edit.
fn Program.splice(edit self, part: Part, at: Int, count: Int, lines: [Line]) {
  from = @offset(part, at)
  @session.splice(from, @offset(part, at + count) - from, lines.map(line => line.text()).join(""))
  @parts[Int(part)].replace_range(at, at + count, copy lines)
}

type Row = Int where 0 <= it <= 5
type Length = Int where 1 <= it <= 4
data Block { part: Part, from: Row, length: Length }

type Step =
  | paste(Part, Row, Statement)
  | type_below(Part, Row, Statement)  // Enter at the end of the line above, and then key by key.
  | duplicate(Block, to: Row)
  | move(Block, to: Row)
  | indent_each(Block)
  | outdent_each(Block)
  | indent_at_once(Block)  // The block is replaced by an indented copy.
  | delete(Block)
  | mend_and_run(Part, Row)
  | mend_last_error
  | run

type Steps = List<Step> where it.size <= 40

// Returns where the block starts, and the lines of it that there are.
fn Program.select(self, block: Block) -> (Int, List<Line>) {
  lines = @parts[Int(block.part)]
  from = min(block.from, lines.size)
  (from, copy lines[from..].first_items(block.length))
}

fn Program.insert(edit self, part: Part, row: Int, statements: [Statement]) {
  @keep_apart(written: statements)
  var lines = List<Line>()
  for statement in statements { lines.push(@new_line(statement)) }
  @splice(part, min(row, @parts[Int(part)].size), 0, lines)
}

// Types over the end of a line that has a mistake.
fn Program.mend(edit self, part: Part, at: Int) {
  line = @parts[Int(part)].get(at) else return
  if line.statement is not :crashing | :misspelled { return }

  // Either of its texts may be that of another line that's been cut.
  @keep_apart(written: [line.statement, :sound])
  @session.splice(@offset(part, at + 1) - 2, 1, "1")
  @parts[Int(part)][at].statement = :sound
}

fn Program.take_step(edit self, step: Step) {
  match step {
    :paste(part, row, statement) => @insert(part, row, [statement])
    :type_below(part, row, statement) => {
      at = min(row, @parts[Int(part)].size)
      if at > 0 and @parts[Int(part)][at - 1].statement is :blank {
        return @insert(part, at, [statement])  // Enter on a blank line pushes that one down.
      }

      @keep_apart(written: [statement])
      keys = "\n{statement.text}"
      end = @offset(part, at) - 1
      for key in 0..keys.size { @session.splice(end + key, 0, keys[key..key + 1]) }
      line = @new_line(statement)
      @parts[Int(part)].insert(at, line)
    }
    :duplicate(block, to) => @insert(block.part, to, statements_of(@select(block).1))
    :move(block, to) => {
      (from, lines) = @select(block)
      @keep_apart(cut: statements_of(lines), written: statements_of(lines))
      @splice(block.part, from, lines.size, [])

      // A blank line has nothing to be known by, once it has been cut.
      var pasted = List<Line>()
      for line in lines {
        pasted.push(if line.statement is :blank { @new_line(:blank) } else { line })
      }

      @splice(block.part, min(to, @parts[Int(block.part)].size), 0, pasted)
    }
    :indent_each(block) => {
      (from, lines) = @select(block)
      for at in from..from + lines.size {
        @session.splice(@offset(block.part, at), 0, "  ")
        @parts[Int(block.part)][at].indent += 1
      }
    }
    :outdent_each(block) => {
      (from, lines) = @select(block)
      for at in from..from + lines.size {
        if lines[at - from].indent == 0 { continue }

        @session.splice(@offset(block.part, at), 2, "")
        @parts[Int(block.part)][at].indent -= 1
      }
    }
    :indent_at_once(block) => {
      (from, lines) = @select(block)
      indented = lines.map(line => Line { ..line, indent: line.indent + 1 })
      @splice(block.part, from, lines.size, indented)
    }
    :delete(block) => {
      (from, lines) = @select(block)
      @keep_apart(cut: statements_of(lines))
      if not lines.any(line => @leads_to_error(line)) { @splice(block.part, from, lines.size, []) }
    }
    :mend_and_run(part, row) => {
      @mend(part, row)
      @run()
    }
    :mend_last_error => if @flaws.last() is some(flaw) {
      name = own_line(flaw.path)
      for part in Part.all {
        if @parts[Int(part)].find_where(line => line.name == name) is some(at) { @mend(part, at) }
      }
    }
    :run => @run()
  }
}

fn program_after(steps: [Step]) -> Program {
  var program = Program {}
  program.insert(:above, 0, [:sound, :call_below, :blank, :crashing, :crashing])
  program.insert(:main, 0, [:sound, :call_above, :crashing, :blank, :call_below, :call_above])
  program.insert(:below, 0, [:sound, :crashing, :sound])
  program.run()
  for step in steps { program.take_step(step) }
  program.run()
  program
}

test "every line is followed, through repeats, moves and indents" (steps: Steps) {
  program = program_after(steps)
  runs = replay.replay(program.session.events).runs
  for run in 1..runs.size {
    for name, row in program.rows[run - 1] {
      if program.rows[run].get(name) is some(new_row) {
        place = runs[run].line_map.places[row]
        expect place.line == new_row and not place.is_removed
      }
    }
  }
}

test "errors show and are fixed just as the program's own lines say" (steps: Steps) {
  program = program_after(steps)
  lives = tracker.follow_errors(replay.replay(program.session.events).runs)
  expect lives.map(life => (life.sightings.map(seen => seen.run), life.fixed_in))
    == program.flaws.map(flaw => (flaw.shown_in, flaw.fixed_in))
}
