// It takes over 4 billion levels to fill a ledger, so these let a test start near the end.

pub fn leave_room(edit ledger: Ledger, cost: Int) { ledger.totals.ceiling = (1 << 62) - 1 - cost }

pub fn leave_room_in_second_try(edit ledger: Ledger, cost: Int) {
  ledger.totals.second_ceiling = (1 << 62) - 1 - cost
}
