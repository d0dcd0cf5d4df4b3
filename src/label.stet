// What each record in the file means, and how the history is put together again from them.
import bytes { Bytes }
import sha256
import ./history { History }
import ./place { Place }
import ./record { Record }
import ./record_file { Damaged }
import ./timeline { Hold, Number }
import ./versions { Entry }

// A moment is retained as long as its record exists. Each repeats the time of the store's first
// write, so that discarding the first moment doesn't lose it.
//
// A deletion names its key by a hash, so that it takes one cell however long the key is.
pub type Label =
  | moment(number: Number, time: Moment, began: Moment)
  | value(since: Number, key: Text)
  | deletion(since: Number, key_hash: [u8; 32])
  | pin(name: Text, moment: Number)

Label is Bytes { is_saved = true }

pub fn deletion_of(key: Str, since: Number) -> Label { :deletion(since, sha256.sha256(key)) }

pub fn Label.record(self, body: [u8] = []) -> Record { Record { label: bytes.encode(self), body } }

data SavedMoment { number: Number, time: Moment, record: Place }
data SavedVersion { since: Number, key: Text, entry: Entry }
data SavedDeletion { since: Number, key_hash: [u8; 32], record: Place }

// Gathers a file's records, which come in no particular order.
pub type Loader {
  pub readonly began: Moment? = none,
  moments: List<SavedMoment> = [],
  versions: List<SavedVersion> = [],
  deletions: List<SavedDeletion> = [],
  pins: Map<Text, Hold> = Map(),
}

pub fn Loader.new() -> Loader { Loader {} }

pub fn Loader.add(edit self, record: Place, encoded: [u8]) {
  label = bytes.try_decode<Label>(encoded) else fail Damaged { part: "a record's kind is unknown" }
  match take label {
    :moment(number, time, began) => {
      @moments.push(SavedMoment { number, time, record })
      @began = began
    }
    :value(since, key) =>
      @versions.push(SavedVersion { since, key, entry: Entry { place: record } })
    :deletion(since, key_hash) => @deletions.push(SavedDeletion { since, key_hash, record })
    :pin(name, moment) => @pins[name] = Hold { moment, kind: :pin(record) }
  }
}

// Replays the retained moments. A version that was written at a discarded moment belongs to the
// next retained one.
pub fn Loader.into_history(take self, cell_bytes: Size) -> History {
  if @deletions.any(deletion => deletion.record.bytes != cell_bytes) {
    fail Damaged { part: "a deletion takes more than a cell" }
  }

  var versions = take @versions
  var moments = take @moments
  var history = History.new(deletion_bytes: cell_bytes)
  versions.append(name_deletions(@deletions, versions))
  versions.sort_by_int(version => -version.since)
  moments.sort_by_int(moment => moment.number)

  for moment in moments {
    if moment.number == history.timeline.latest() { fail Damaged { part: "a moment is repeated" } }
    if not history.timeline.can_add_at(moment.time) {
      fail Damaged { part: "the moments' times are out of order" }
    }

    var entries = Map<Text, Entry>()
    while versions.last() is some(version) and version.since <= moment.number {
      if entries.has(version.key) {
        fail Damaged { part: "a key has two versions at one moment" }
      }

      if version.entry.is_deletion and history.current(version.key) is none {
        fail Damaged { part: "a deletion hides no value" }
      }

      entries[version.key] = version.entry
      _ = versions.pop()
    }

    history.add(moment.number, moment.time, moment.record, entries)
  }

  if not versions.is_empty() { fail Damaged { part: "a version belongs to no moment" } }
  for name, hold in @pins {
    history.hold(name, hold) catch _ { fail Damaged { part: "a pinned moment is missing" } }
  }

  history
}

// A deletion is only kept while it hides a value, so its key is always among the values'.
fn name_deletions(deletions: [SavedDeletion], values: [SavedVersion]) -> List<SavedVersion> {
  if deletions.is_empty() { return [] }

  keys = Map.of(values, value => (sha256.sha256(value.key), value.key[..]))
  deletions.map(deletion => SavedVersion {
    since: deletion.since,
    key: keys.get(deletion.key_hash) else fail Damaged { part: "a deletion hides no value" },
    entry: Entry { place: deletion.record, is_deletion: true },
  })
}
