// What can be on the simulation's agenda.
import ./agenda { Tick }
import ./network { MessageId }
import ./office { Request }
import ./script { Cue }
import ./slip { OfficeName }

pub type Job = cue(Cue) | arrival(MessageId) | timeout(Timer) | restart(OfficeName) | turn(Booking)

// An office's wait for the answer to a request. It isn't saved, so it's void after another crash.
pub data Timer { office: OfficeName, request: Request, next_wait: Tick, crash_count: Int }

// A turn of an office's backlog. Only the booking whose number the backlog holds still counts.
pub data Booking { office: OfficeName, number: Int }
