// The undos that a node holds, by the bulk edit that each takes back.
import ./operation { OperationName, Stamp, Stamped }
import ./rules

// Each list is in the agreed order.
pub type Undos {
  pub readonly all: List<Stamped<OperationName>> = [],
  by_edit: Map<OperationName, List<Stamp>> = Map(),
}
  claim every name: OperationName { (@by_edit.get(name) else []) == rules.undos_for(name, @all) }

pub fn Undos.new() -> Undos { Undos {} }

pub fn Undos.add(edit self, take undo: Stamped<OperationName>) {
  claim @all == old @all + [undo]

  @by_edit.get_or_insert(undo.body, []).push(undo.stamp)
  @all.push(undo)
}

pub inline fn Undos.of(self, bulk: Stamp) -> [Stamp] {
  from self

  claim result == rules.undos_for(bulk.name(), @all)

  if @all.is_empty() { return [] }  // This is asked for every edit of every record.
  @by_edit.get(bulk.name()) else []
}

pub fn Undos.has_undone(self, bulk: Stamp) -> Bool {
  claim result == rules.is_undone(bulk, @all)

  not @of(bulk).is_empty()
}

// Returns the edit's first undo in the agreed order, or none if it stands.
pub fn Undos.first_of(self, bulk: Stamp) -> OperationName? {
  claim (result is not none) == rules.is_undone(bulk, @all)

  @of(bulk).first()?.name()
}
