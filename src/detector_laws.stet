// The rules in NOTES.md, stated of the findings and of the readings that they came from.
part of detector

proof fn compared_are_present(history: History, seen: [Readings], worker: WorkerId) {
  require is_up_to_date(history, seen), history.was_compared(worker)

  claim seen.size > 0 and seen[seen.size - 1].has(worker)

  prove history.recent[history.recent.size - 1].levels.has(worker)
}
