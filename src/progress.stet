// How far a handover has got, which tells whether a mail about it is still the latest news.
import json { Json }
import ./handover { Handover, Stage }

// Every step but a message changes this, and it never comes back to what it was.
pub data Progress { counts: Counts, stage: Stage, has_suggestion: Bool }

// Mail that an earlier release queued has only the counts that it knew of.
pub data Counts { proposals: Int, suggestions: Int = 0, moves: Int = 0, undos: Int = 0 }

// These are the names that queued mail has for them.
pub Counts is Json {
  proposals as "number"
  suggestions as "suggestion_count"
  moves as "move_count"
  undos as "undo_count"
}

pub fn Progress.of(saved: Handover) -> Progress {
  Progress {
    counts: Counts.of(saved),
    stage: saved.stage,
    has_suggestion: saved.suggestion is not none,
  }
}

pub fn Counts.of(saved: Handover) -> Counts {
  Counts {
    proposals: saved.proposal_count,
    suggestions: saved.suggestion_count(),
    moves: saved.move_count,
    undos: saved.undo_count(),
  }
}

// A handover's time is set by each proposal and each move, and by nothing else.
pub fn Progress.has_new_time_since(self, earlier: Progress) -> Bool {
  @counts.proposals != earlier.counts.proposals or @counts.moves != earlier.counts.moves
}
