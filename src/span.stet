// Part of an editor's text, and how it lies among the lines. Each function is given the whole text.

// The units from `from` up to `to`, which isn't included.
pub data Span { from: Size, to: Size }

// Whether it's anything but white space or a control character.
pub fn is_visible(unit: u16) -> Bool { unit > ' ' }

pub fn Span.visible(self, units: [u16]) -> List<u16> { units[@from..@to].filter(is_visible) }

pub fn Span.overlaps(self, other: Span) -> Bool { @from < other.to and other.from < @to }

// The part of it that's in another, which it overlaps.
pub fn Span.within(self, other: Span) -> Span {
  Span { from: max(@from, other.from), to: min(@to, other.to) }
}

// Splits it at each LF, and returns the parts that have anything visible.
pub fn Span.split(self, units: [u16]) -> List<Span> {
  var parts = List<Span>(), from = @from
  for to in @from..=@to {
    if to < @to and units[to] != '\n' { continue }

    if units[from..to].any(is_visible) { parts.push(Span { from, to }) }
    from = to + 1
  }

  parts
}

// Whether nothing else on its line is visible.
pub fn Span.is_whole_line(self, units: [u16]) -> Bool {
  not @has_text_before(units) and not @has_text_after(units)
}

// If it breaks a line in two, with something visible on both sides, returns those two sides.
pub fn Span.halves_around(self, units: [u16]) -> List<Span> {
  breaks_line = units[@from..@to].has('\n') and @has_text_before(units) and @has_text_after(units)
  if not breaks_line { return [] }

  start = units[..@from].find_last_where(unit => unit == '\n').map(at => at + 1) else 0
  end = units[@to..].find('\n').map(at => @to + at) else units.size
  [Span { from: start, to: @from }, Span { from: @to, to: end }]
}

fn Span.has_text_before(self, units: [u16]) -> Bool {
  units[..@from].last_where(is_visible_or_newline) is some(unit) and is_visible(unit)
}

fn Span.has_text_after(self, units: [u16]) -> Bool {
  units[@to..].first_where(is_visible_or_newline) is some(unit) and is_visible(unit)
}

fn is_visible_or_newline(unit: u16) -> Bool { is_visible(unit) or unit == '\n' }
