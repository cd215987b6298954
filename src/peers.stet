// How to reach another member's node.
import ./units { Digest }

pub type PortNumber = Int where 1 <= it <= 65_535

pub type Security = plain | certificate(sha256: Digest)

pub data Peer { host: Text, port: PortNumber, security: Security, token: Text }
