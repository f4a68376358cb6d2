// Moves the operations that cases give into a list beside their description. This recurses, so it
// can't be in arguments.stet, which modules under `must not panic` import.

import ../arguments { Argument, Case, ListedOp }

pub fn list_ops<Name: Plain, Op: Plain>(
  arguments: [Argument<Name, Op>],
  edit ops: List<Op>,
) -> List<Argument<Name>> {
  var listed = List<Argument<Name>>()
  for argument in arguments {
    var cases = List<Case<Name>>()
    for case in argument.cases {
      op = case.op.map(_ => ListedOp { position: ops.size })
      if case.op is some(given) { ops.push(given) }
      Case { values, counts, least_size, .. } = case
      cases.push(Case {
        values,
        arguments: list_ops(case.arguments, edit ops),
        op,
        counts,
        least_size,
      })
    }

    Argument { name, place, kind, length, may_be_null, .. } = argument
    fields = list_ops(argument.fields, edit ops)
    listed.push(Argument { name, place, kind, length, fields, cases, may_be_null })
  }

  listed
}
