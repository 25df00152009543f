// Taking back a member's copy, and the record that credits them for it.
part of line

pub type Reason = damaged | leaving | switched
pub Reason is Json
pub Reason is Row

// Why one copy may be taken back by itself.
pub table SingleReason | recorded: Reason {
  damaged              | :damaged
  leaving              | :leaving
}

pub SingleReason is Json

// A copy that was taken back. Its member is credited what it had been charged at.
pub data Return { member_id: Int, held: HeldCopy, reason: Reason }

// The member then waits again in their old place, unless they're leaving.
pub fn Line.take_back(edit self, member_id: Int, reason: SingleReason) {
  claim fails == ((old @readers).get(member_id)?.held is none)
  claim if fails { identical(self, old self) }
  claim if succeeds and (old @readers).get(member_id)?.held is some(held) {
    @returns == old @returns + [Return { member_id, held, reason: reason.recorded }]
  }

  claim if succeeds and reason is :leaving { not @readers.has(member_id) }
  claim if succeeds and reason is :damaged {
    @readers.get(member_id) == Reader { held: none } and @readers.keys() == (old @readers).keys()
  }

  claim only_changes_member(old @readers, @readers, member_id)

  // It only cancels the orders for a retired printing that nobody has any more.
  claim @edition_id == old @edition_id and only_cut(old @orders, @orders)
  claim every number, was in old @orders {
    if was.due > 0
        and @retired.has(was.printing_id)
        and not someone_has(@readers, was.printing_id) {
      is_canceled(was, @orders[number])
    } else {
      @orders[number] == was
    }
  }

  reader = @readers.get(member_id) else fail Refusal.not_reading
  held = reader.held else fail Refusal.no_copy
  @returns.push(Return { member_id, held, reason: reason.recorded })
  if reason is :leaving {
    @readers.retain((id, _) => id != member_id)
  } else {
    @readers[member_id] = Reader {}
  }

  cancel_useless(edit @orders, @readers, @retired)
}

// Each copy that a member has lost has one return, of just that copy at its price, and they're left
// with no charge. There's no other return.
spec fn accounts_for(added: [Return], before: Map<Int, Reader>, after: Map<Int, Reader>) -> Bool {
  are_real = every returned in added {
    before.get(returned.member_id)?.held == returned.held
      and after.get(returned.member_id)?.held is none
  }

  are_real and every member_id, reader in before {
    is_lost = reader.held is not none and after.get(member_id) != reader
    added.count(returned => returned.member_id == member_id) == if is_lost { 1 } else { 0 }
  }
}
