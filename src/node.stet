// The settings that every request can see.
import tls
import ./peers { Security }
import ./units { Location }

pub data Node { home: Location, pieces_folder: Path, identity: tls.Identity? }

// Only a node that runs unencrypted makes unencrypted calls.
pub fn Node.allows(self, security: Security) -> Bool { security is not :plain or @identity is none }
