// All that's kept about one venue, in the browser or in a file.
import json { Json }
import ./license { License }

pub data Casefile { draft: License }
pub Casefile is Json
