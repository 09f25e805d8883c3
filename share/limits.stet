// How large a study can be. These keep the charts readable, and leave codes to spare.
pub const max_specimens = 100
pub const max_measurers = 12
pub const max_sessions = 10

// It takes two specimens to see a difference between them.
pub const min_specimens = 2

// How many studies one account can be the helper of, open or closed.
pub const max_studies = 200
