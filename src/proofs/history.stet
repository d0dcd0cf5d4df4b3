// Lemmas about a history's bytes.
part of history

// Nothing is stored that no retained moment needs. So a history that has only protected moments
// left takes just `protected_bytes`.
proof fn nothing_is_wasted(history: History) {
  require every retained in history.timeline.moments {
    history.timeline.is_protected(retained.number)
  }

  claim history.spare_bytes() == 0

  prove history.timeline.protected_records() == history.timeline.records()

  kept = history.timeline.protected_numbers()
  prove kept.size == history.timeline.moments.size
  catalog.nothing_is_unneeded(history.catalog, kept)
}
