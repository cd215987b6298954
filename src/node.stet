// The settings that every request can see.
import tls
import ./units { Location }

pub data Node { home: Location, pieces_folder: Path, identity: tls.Identity? }
