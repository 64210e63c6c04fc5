// Some buttons appear just where another was clicked, as Withdraw does in place of Approve. They
// ignore the second half of a double click.
pub fn is_first_click(event: PointerEvent) -> Bool { event.click_count <= 1 }
