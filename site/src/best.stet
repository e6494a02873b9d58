// The best score in this browser.
import storage

live saved = storage.slot("best-score", 0)

pub live score = @saved.value

// Whether the latest ride beat all the earlier ones.
pub var is_new = false

pub fn record(score: Int) {
  @is_new = @saved.change(it => {
    is_better = score > it
    it = max(it, score)
    is_better
  })
}
