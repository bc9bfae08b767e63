// An export is read in sections, several at once, so a line's number isn't known when it's read. A
// payment holds its line's *place* instead, which has the section's number above `section_bits`,
// and the line's position within the section below. Places are in the same order as lines.

// Turns places into line numbers. `first_lines` has the number of each section's first line.
pub data Numbering { section_bits: Int where 0 <= it <= 56, first_lines: List<Size> }

pub inline fn Numbering.line_at(self, place: Size) -> Size {
  @first_lines[place >> @section_bits] + (place & ((1 << @section_bits) - 1))
}
