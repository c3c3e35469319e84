// A rider who has this many links waiting logs no more. Otherwise they could take every free pair.
pub const most_links_waiting = 30
