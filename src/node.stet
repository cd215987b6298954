// The settings that every request can see.
import ./units { Location }

pub data Node { home: Location, pieces_folder: Path }
