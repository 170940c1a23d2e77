// Follows how lists nest, a line at a time.
import ./markup

data ListLine { at: Size, indent_width: Int }

pub type Outline { enclosing: List<ListLine> }

pub fn Outline.new() -> Outline { Outline { enclosing: [] } }

// Returns the line's parent, which is the nearest list line that it's indented under.
pub fn Outline.add(edit self, at: Size, line: Str) -> Size? {
  if line.is_blank() { return none }
  if markup.heading(line) is not none { @enclosing.clear() }
  indent_width = markup.indent_width(line)
  while @enclosing.last() is some(last) and last.indent_width >= indent_width {
    _ = @enclosing.pop()
  }

  parent = @enclosing.last()?.at
  if markup.is_list_line(line) { @enclosing.push(ListLine { at, indent_width }) }
  parent
}
