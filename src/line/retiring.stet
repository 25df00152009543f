// Which printings a line can still use once some are retired, and the orders that this cancels.
part of line

// From now on the printing is interchangeable only with itself. Cancels the orders that this leaves
// useless, even if they were accepted.
pub fn Line.retire(edit self, printing_id: Int) {
  claim every id: Int {
    @retired.has(id) == (id == printing_id or (old @retired).has(id))
  }

  claim @edition_id == old @edition_id and only_cut(old @orders, @orders)
  claim every number, was in old @orders {
    order = @orders[number]
    stands = if someone_has(@readers, printing_id) {
      was.printing_id == printing_id and nobody_has_another(@readers, printing_id)
    } else {
      was.printing_id != printing_id
    }

    if stands or was.due == 0 { order == was } else { is_canceled(was, order) }
  }

  @retired.add(printing_id)
  cancel_useless(edit @orders, @readers, @retired)
}

fn cancel_useless(edit orders: List<Order>, readers: Map<Int, Reader>, retired: Set<Int>) {
  for edit order in orders {
    if order.due > 0 and not can_use(order.printing_id, readers, retired) { order.cut(order.due) }
  }
}

// This leaves the edition aside.
fn can_use(printing_id: Int, readers: Map<Int, Reader>, retired: Set<Int>) -> Bool {
  claim result == suits(printing_id, readers, retired)

  if not retired.has(printing_id) { return not has_retired_copy(readers, retired) }
  readers.any((_, reader) => reader.held is not none)
    and readers.all((_, reader) => reader.held is none or reader.held?.printing_id == printing_id)
}

fn has_retired_copy(readers: Map<Int, Reader>, retired: Set<Int>) -> Bool {
  claim result == not nobody_has_any(readers, retired)

  readers.any((_, reader) => reader.held is some(held) and retired.has(held.printing_id))
}

// A retired printing only suits a line whose members have it and no other. Any other printing only
// suits one whose members have nothing that's retired.
spec fn suits(printing_id: Int, readers: Map<Int, Reader>, retired: Set<Int>) -> Bool {
  if retired.has(printing_id) {
    someone_has(readers, printing_id) and nobody_has_another(readers, printing_id)
  } else {
    nobody_has_any(readers, retired)
  }
}

spec fn someone_has(readers: Map<Int, Reader>, printing_id: Int) -> Bool {
  any _, reader in readers {
    reader.held is some(held) and held.printing_id == printing_id
  }
}

// The line neither gains its first copy of one of the printings, nor loses its last.
spec fn has_same_of(
  printings: Set<Int>,
  before: Map<Int, Reader>,
  after: Map<Int, Reader>,
) -> Bool {
  every id in printings { someone_has(after, id) == someone_has(before, id) }
}

spec fn nobody_has_another(readers: Map<Int, Reader>, printing_id: Int) -> Bool {
  every _, reader in readers {
    if reader.held is some(held) { held.printing_id == printing_id }
  }
}

spec fn nobody_has_any(readers: Map<Int, Reader>, printings: Set<Int>) -> Bool {
  every _, reader in readers {
    if reader.held is some(held) { not printings.has(held.printing_id) }
  }
}
