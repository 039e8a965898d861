// A lemma that ties the sorted times, which the code checks, to the listing.
part of offsets

proof fn order_is_ignored(offset: Offset, fault: Fault, a: [Time], b: [Time]) {
  require every time in a { b.has(time) }
  require every time in b { a.has(time) }
  require offset.is_earliest_fault(fault, a)
  claim offset.is_earliest_fault(fault, b)
}
