// Whether the chosen farm's three lives are showing, in place of the orchard or the film. Those are
// left as they were underneath.
pub var is_open = false

pub fn open() { @is_open = true }
pub fn close() { @is_open = false }
