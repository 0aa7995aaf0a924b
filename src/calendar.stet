// The shelter's date. Its days change at midnight in the zone that TZ names.
import settings
import time { Date }
import zone { Zone }

pub fn today() -> Date { settings.Given<Zone>.get().to_local(Clock.now()).date }
