// Many of the desk's buttons vanish or change when they're pressed. The second click of a double
// click would then land on something that the trainee never meant to press.
pub fn is_first_click(event: PointerEvent) -> Bool { event.click_count < 2 }
