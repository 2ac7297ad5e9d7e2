// Which layouts are tried, as README.md lists them. Only claims use this.
import ./layout
import ./problem { Field, Load, Problem, Read }

pub spec fn is_inside(load: Load, first: Int, end: Int) -> Bool {
  first <= load.first_field and load.end_field <= end
}

// The fields `first..end` can be taken apart from the others without cutting through a load.
pub spec fn can_be_array(given: Problem, first: Int, end: Int) -> Bool {
  0 <= first < end <= given.tile.fields.size and every statement in given.reads {
    is_inside(statement.load, first, end)
      or statement.load.end_field <= first
      or statement.load.first_field >= end
  }
}

pub spec fn reads_inside(reads: [Read], first: Int, end: Int) -> [Read] {
  claim every statement in result {
    reads.has(statement) and is_inside(statement.load, first, end)
  }

  claim every statement in reads {
    result.has(statement) or not is_inside(statement.load, first, end)
  }

  last = reads.last() else return []
  earlier = reads_inside(reads[..reads.size - 1], first, end)
  if is_inside(last.load, first, end) { earlier + [last] } else { earlier }
}

// The strictest alignment of any of these fields, or of any of these reads.
pub spec fn alignment_for(fields: [Field], reads: [Read]) -> Int {
  claim layout.alignment_of(fields) <= result <= problem.max_count and result.is_power_of_two()
  claim every statement in reads { statement.load.alignment <= result }

  last = reads.last() else return layout.alignment_of(fields)
  max(alignment_for(fields, reads[..reads.size - 1]), last.load.alignment)
}
