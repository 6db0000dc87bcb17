// Moves lines as a student does who pastes them against another line, and presses Enter there.
import ./replay
import ./session { Session }

type Row = Int where 0 <= it <= 5
type Length = Int where 1 <= it <= 3
type Side = in_front | at_end
type Change = add_key | add_prefix | paste_over
type Time = at_first | after_paste | at_last

data Step {
  from: Row,
  length: Length,
  beside: Row,
  side: Side,
  enter: Time,
  indents: Bool,  // The editor indents the line after an Enter.
  change: Change,
  is_changed_first: Bool,
  is_dragged: Bool,  // The lines are pasted before they're cut.
}

// Each line has its name in it, and `names` is in their order.
type Editor { session: Session, names: List<Text>, newline: Text }

// Where the visible text of the line with this name starts and ends.
fn Editor.bounds(self, name: Str) -> (Int, Int) {
  text = @session.text
  var from = text.find_bytes(name) else panic("it's there")
  var to = from + name.size
  while text[..from].ends_with("x = ") { from -= 4 }
  while text[to..].starts_with("!") { to += 1 }
  (from, to)
}

fn Editor.change(edit self, block: [Text], change: Change) {
  for name in block {
    (from, to) = @bounds(name)
    match change {
      :add_key => @session.splice(to, 0, "!")
      :add_prefix => @session.splice(from, 0, "x = ")
      :paste_over => @session.splice(from, to - from, "{@session.text[from..to]}!")
    }
  }
}

fn Editor.take_step(edit self, step: Step) {
  block = copy @names[step.from..].first_items(step.length)
  host = @names[step.beside]
  if block.has(host) { return }

  if step.is_changed_first { @change(block, step.change) }

  from = @bounds(block[0]).0
  text = copy @session.text[from..@bounds(block[block.size - 1]).1]
  cut_size = text.size + @newline.size
  if not step.is_dragged { @session.splice(from, cut_size, "") }

  size = @session.text.size
  enter = @newline + if step.indents { "  " } else { "" }
  if step.enter is :at_first { @put_beside(host, step.side, enter) }
  @put_beside(host, step.side, text, beyond: @session.text.size - size)
  if step.enter is :after_paste { @put_beside(host, step.side, enter) }

  shift = if step.beside < step.from { @session.text.size - size } else { 0 }
  if step.is_dragged { @session.splice(from + shift, cut_size, "") }
  if not step.is_changed_first { @change(block, step.change) }
  if step.enter is :at_last { @put_beside(host, step.side, enter) }

  @names.retain(name => not block.has(name))
  row = @names.find(host) else panic("it wasn't cut")
  to = if step.side is :in_front { row } else { row + 1 }
  @names.replace_range(to, to, block)
}

fn Editor.put_beside(edit self, host: Str, side: Side, text: Str, beyond: Int = 0) {
  (from, to) = @bounds(host)
  @session.splice(if side is :in_front { from - beyond } else { to + beyond }, 0, text)
}

test "moved lines are followed, whenever Enter is pressed and whenever they're changed" (
  steps: List<Step>,
) {
  newline = each("\n", "\r\n")
  names = List.filled_by(6, row => "<{row}>")
  var editor = Editor { session: Session(names.join(newline) + newline), names, newline }
  editor.session.run(:finished)
  for step in steps { editor.take_step(step) }
  editor.session.run(:finished)

  run = replay.replay(editor.session.events).runs[1]
  for row, name in names {
    place = run.line_map.places[row]
    expect editor.names.find(name) == place.line and not place.is_removed
    expect run.code[place.line].contains(name)
  }
}
