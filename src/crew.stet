// A crew shares one account, and does one kind of work.
import json { Json }

pub type Trade = cleaning | camera
pub Trade is Json

pub data Crew { name: Text, trade: Trade }
