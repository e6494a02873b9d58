// A key that's held down acts just once, or it would go on to press whatever it had opened.
import browser

// The keys that move about may repeat, and so may the browser's own shortcuts.
pub fn is_unwanted_repeat(event: KeyboardEvent) -> Bool {
  moves_about = event.key == "Tab" or event.key.starts_with("Arrow")
  event.repeat and not (moves_about or event.ctrl_key or event.meta_key or event.alt_key)
}
