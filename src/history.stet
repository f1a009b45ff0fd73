// A player's history is the facts that game servers have reported about them.
import json { Json }
import ./names { PlayerId, Stat }

// One of a player's stats had this value at this time, such as a level, a rank or a region.
pub data Fact { stat: Stat, value: Int, at: Moment }

pub data Report is Json { player: PlayerId, stat: Stat, value: Int, at: Moment }
