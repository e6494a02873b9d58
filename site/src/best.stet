// The best score in this browser, and each night's record.
import storage
import ./rules/records { Record, Records }
import ./rules/wishes { Night }

live saved = storage.slot("best-score", 0)

pub live score = @saved.value

// Whether the latest ride beat all the earlier ones.
pub var is_new = false

pub fn enter_score(score: Int) {
  @is_new = @saved.change(it => {
    is_better = score > it
    it = max(it, score)
    is_better
  })
}

live saved_records = storage.slot("night-records", Records())

pub live records = @saved_records.value

// The latest ride, if it set its night's record. Another tab may have beaten it since.
pub var new_record: Record? = none

pub fn enter_record(night: Night, ride: Record) {
  @new_record = if @saved_records.change(it => it.enter(night, ride)) { ride } else { none }
}
