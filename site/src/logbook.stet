// The log of finished rotors. Each record is saved under a key of its own, so no tab ever writes
// over another's, or over one that it can't read.
import storage
import uuid
import ./bench
import ./record { Name, Record }
import ./saves

live store = storage.records<Record>("log")

pub live records = @store.all

// The keys sort in the order that they were made.
pub live newest_first = @store.all.keys().sorted().reversed()
pub live is_loading = @store.is_loading
pub live is_unavailable = @store.is_unavailable
pub live unreadable_count = @store.unreadable.size
pub live has_failed = @store.has_failed

// Logs the job on the bench, and returns whether it did.
pub fn add(name: Name) -> Bool {
  if not saves.confirm_up_to_date() { return false }
  now = Clock.now()
  record = Record.of_job(bench.job, name, now) else return false
  newest = uuid.parse(@newest_first.first() else "")
  @store.set("{uuid.v7_after(newest, now, Random.bytes(16))}", record)
  true
}

pub fn delete(id: Str) { @store.remove(id) }
