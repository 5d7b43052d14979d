// The forum's numbers, which the server enforces and the page explains.

// This keeps one newcomer from burying the moderators.
pub const max_waiting_posts = 10
