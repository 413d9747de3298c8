// Walks the values inside a list or a union, which the Dictionary holds as a group of cells.
import ./layout { Field }

// Calls `visit` with the position of each value in the group, and the field that describes it. The
// first cell isn't a value, but a list's count or the position of a union's case.
pub fn walk(field: Field, group: [u64], visit: fn(Size, Field)) {
  fields = match field.kind {
    :list(_, _, item) => item.fields[..]
    :union(_, _, cases) => cases[Int(group[0])].shape.fields[..]
    else => panic("only a list or a union has a group")
  }

  // A list's items follow one another, so its fields start again with each item.
  for index, _ in group[1..] { visit(1 + index, fields[index % fields.size]) }
}
