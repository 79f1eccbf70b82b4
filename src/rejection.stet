// Why a request was rejected. The client gets "ERR", the reason's name and the subject.

pub type Reason =
  | unknown      // There's no such command.
  | usage        // The command has the wrong number of words.
  | bad          // The subject is malformed or out of range.
  | repeated     // The request names the subject twice.
  | too_many     // There would be more of the subject than the server allows.
  | exists       // The subject's name is taken.
  | too_few      // The request needs at least one of the subject.
  | no_part      // No part has that serial number.
  | no_design    // No design has that name.
  | no_slot      // The design has no slot of that name.
  | no_draft     // The session has no draft with that number.
  | no_assembly  // No assembly has that name.
  | assembled    // The part has gone into an assembly.
  | stale        // The part has been measured again since the draft was offered. To REPLACE,
                 // which takes parts as they are now, it means that one no longer suits its slot.
  | missing      // The part has this measurement, and the request leaves it out.
  | wrong_kind   // The pinned part isn't of the kind that its slot takes.
  | unmeasured   // The pinned part lacks a measurement that the design weighs.
  | no_search    // The session hasn't begun a search.
  | no_lot       // The session has no lot, or its latest has no sets.
  | not_in_lot   // No set of the session's lot has the part.
  | no_match     // No part that's free can take this one's place in its set.
  | busy         // The server is overloaded or shutting down.

pub data Rejection { reason: Reason, subject: Text }

pub fn Rejection.new(reason: Reason, subject: Str) -> Rejection { Rejection { reason, subject } }
