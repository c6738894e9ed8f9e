// One press acts once. keys.stet does the same for a key that's held.

// Whether this is the second half of a double click, or any later click of a quick run. A button
// ignores it if acting again could take back or play more than the player meant.
pub fn is_repeat_click(event: PointerEvent) -> Bool { event.click_count >= 2 }
