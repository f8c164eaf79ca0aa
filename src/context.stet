// What a node knows as it handles a letter or an alarm, apart from its own state.
import ./pipeline { Pipeline }
import ./roster { Roster }

pub data Context { pipeline: read Pipeline, roster: read Roster, now: Int }
