// The forum's numbers, which the server enforces and the page explains.

pub const vouches_each = 2

// A newcomer becomes a regular once this many of their posts have each stood for a week.
pub const posts_needed = 5
pub const week = 24h * 7

// How long a vouch stays frozen, and how long a newcomer has to be silent before it can be taken
// back.
pub const month = 24h * 30
pub const days_in_month = month / 24h

// How long a removal can be appealed for.
pub const time_to_appeal = 24h * 14
pub const days_to_appeal = time_to_appeal / 24h

// How much of a post a quote has.
pub const quoted_characters = 200

// This keeps one newcomer from burying the moderators.
pub const max_waiting_posts = 10

// A withdrawn post makes room for another, but it's kept. So this limits how many of those that a
// newcomer wrote on one day can be waiting or withdrawn.
pub const max_daily_unjudged_posts = 30

// These limit what any one member can have the server keep. A day is one in UTC.
pub const max_daily_posts = 100
pub const max_open_reports = 30

// How many posts each of the moderators' lists shows at a time.
pub const posts_per_tray = 50
