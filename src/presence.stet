// Which substitutes are connected. This is kept outside the store, so that a connection can always
// end, even when nothing can be saved.
must only panic explicitly

import ./dispatcher
import ./names { Name }

// A person may be connected from several devices, and is online until the last one goes.
const max_connections_each = 16

pub shared port Presence = Connections { join, leave, online }

// Each connection has an id of its own, so it's safe for its cleanup to run twice.
pub type Connections { names: Map<u64, Name> = Map(), last_id: u64 = 0 }

// However a connection ends, even in a panic, its Visit is dropped, and that runs the cleanup.
pub unique type Visit { id: u64 } cleanup Presence.leave(id)

pub fn new() -> Connections { Connections {} }

// Returns none if that person already has too many connections.
pub fn Connections.join(edit self, name: Name) -> Visit? {
  if @names.count((_, other) => other == name) >= max_connections_each { return none }
  @last_id = @last_id.checked_add(1) else panic("there can't be that many connections")
  @names[@last_id] = name
  dispatcher.wake()
  Visit { id: @last_id }
}

pub fn Connections.leave(edit self, id: u64) {
  @names.swap_remove(id)
  dispatcher.wake()
}

pub fn Connections.online(self) -> Set<Name> { Set.of(@names.values()) }
