// A layout is a line with some choice of spaces.
import ./line { Line }
import ./model

// Adds a space after each of the listed machines, which all have room for it.
pub fn with_more_spaces(take line: Line, gaps: [Size]) -> Line {
  claim identical(result[..], model.with_spaces(old line, gaps))
  claim every at, machine in old line {
    result[at].spaces == machine.spaces + gaps.count(gap => gap == at)
      and result[at].floor_space == machine.floor_space
  }

  for gap in gaps { line[gap].spaces += 1 }

  line
}
