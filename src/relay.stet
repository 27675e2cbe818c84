// The state that the connections share. It's edited in place, where a panic would end the process,
// so every guard in it has to be proved.
must only panic explicitly

import ./protocol { Role }

pub shared port Relay = Switchboard { join, leave }

pub type Switchboard { connected: Set<Role> = Set() }

pub fn new() -> Switchboard { Switchboard {} }

// Returns false if another service already has this role.
pub fn Switchboard.join(edit self, role: Role) -> Bool { @connected.add(role) }

pub fn Switchboard.leave(edit self, role: Role) { @connected.swap_remove(role) }
