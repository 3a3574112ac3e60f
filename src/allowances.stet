// How much one member may add. Nobody can erase a declaration, a proposal or another's draft, so
// without these, one account could fill the server or bury the public record for good.

pub const most_drafts = 100
pub const daily_declarations = 20
pub const daily_openings = 100

// The day is the last 24 hours.
pub fn is_within_day(at: Moment, now: Moment) -> Bool { at > now - 24h }
