// Moves the operations that cases give into a list beside their description. This recurses, so it
// can't be in arguments.stet, which modules under `must not panic` import.

import fnv
import ../arguments { Argument, Case, CaseOp, ListedOp }
import ../spelling { Spelled }

pub fn list_ops<Name: Plain, Op: Plain + Spelled>(
  arguments: [Argument<Name, Op>],
  edit ops: List<CaseOp<Op>>,
) -> List<Argument<Name>> {
  var listed = List<Argument<Name>>()
  for argument in arguments {
    var cases = List<Case<Name>>()
    for case in argument.cases {
      op = case.op.map(given => list_op(given, edit ops))
      Case { values, counts, least_size, .. } = case
      cases.push(Case {
        values,
        arguments: list_ops(case.arguments, edit ops),
        op,
        counts,
        least_size,
      })
    }

    Argument { name, place, kind, length, may_be_null, .. } = argument
    fields = list_ops(argument.fields, edit ops)
    listed.push(Argument { name, place, kind, length, fields, cases, may_be_null })
  }

  listed
}

fn list_op<Op: Plain + Spelled>(op: Op, edit ops: List<CaseOp<Op>>) -> ListedOp {
  listed = ListedOp { position: ops.size, fingerprint: fnv.hash_64(op.spelling()) }
  ops.push(CaseOp { op, listed })
  listed
}

// Returns the operation that a case was written with, unless these are another call's and lack it.
pub fn find_op<Op: Plain>(listed: ListedOp, ops: [CaseOp<Op>]) -> Op? {
  found = try ops.get(listed.position)
  if found.listed == listed { found.op } else { none }
}
