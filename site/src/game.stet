// The week that's being played, which is kept in the browser.
import json { Json }
import storage
import ./rules/career { Career }
import ./rules/week { Edition }

data Save { career: Career? = none }
Save is Json

live save = storage.slot("arrivals", Save {})

pub live progress = @save.value.career

pub fn start(edition: Edition) { @save.set(Save { career: Career(edition) }) }
