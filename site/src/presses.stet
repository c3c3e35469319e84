// Once the page has lost track of a call, Stet takes the same call for another try at it, and the
// server only repeats its first answer. That's wrong if the change has been undone meanwhile. So a
// mutation that can be undone takes a `_press`, which it never reads, to make each press's call
// different. Stet then stops or sends the later one, and never calls it saved when it wasn't.
import page

pub fn new_press() -> Text { page.uuid() }
