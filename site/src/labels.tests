// The long labels of buttons that several files' tests press.

pub const hang_it = "Hang it on the card"
pub const start_collecting = "Collect from random settings"
pub const keep_it = "Keep it in the album"
pub const keep_instead = "Keep this one instead"
pub const keep_new = "Keep the new ones"
pub const start_searching = "Search for missing knots"
pub const show_working = "How is the determinant worked out?"
