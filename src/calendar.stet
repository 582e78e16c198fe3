// The bistro's days follow the server's time zone, whatever anyone's phone says.
import time
import server/backend { Now, ServerZone }

pub fn today(now: Now, zone: ServerZone) -> time.Date { zone.to_local(now).date }
