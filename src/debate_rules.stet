// The rules of debate, which the clerk supplies.

pub type Seconds = Int where 1 <= it <= 86_400
pub type SpeechLimit = Int where 1 <= it <= 1_000
pub type PointLimit = Int where 0 <= it <= 1_000
pub type Depth = Int where 0 <= it <= 10
pub type Quorum = Int where 1 <= it <= 1_000

pub data Rules {
  speech_seconds: Seconds,  // how long a speech may last
  speeches: SpeechLimit,    // how many speeches each member may make on one question
  amendment_depth: Depth,   // 0 allows no amendments, and 2 allows an amendment to an amendment
  point_seconds: Seconds,   // how long a point of order may last
  points: PointLimit,       // how many points of order each member may raise on one question
  quorum: Quorum? = none,   // how many votes a count needs. If it's given, DECIDE can only withdraw
}

// The claims and the saved rules work these out for themselves, so that they don't share a slip.
pub fn Rules.speech_time(self) -> Duration { Duration.from_seconds(@speech_seconds) }
pub fn Rules.point_time(self) -> Duration { Duration.from_seconds(@point_seconds) }
