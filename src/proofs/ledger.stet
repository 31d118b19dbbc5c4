part of ledger

spec fn is_spliced(before: [Serial], change: Edit, now: Int, after: [Serial]) -> Bool {
  (start, gone, new) = (change.position, change.removed.size, change.inserted.size)
  start + gone <= before.size
    and after.size == before.size - gone + new
    and every index in 0..after.size {
      after[index]
        == if index < start {
          before[index]
        } else if index < start + new {
          now + index - start
        } else {
          before[index - new + gone]
        }
    }
}

proof fn one_more_stroke(history: [Stroke], done: Int, before: [Serial], after: [Serial]) {
  require 0 <= done < history.size
  require is_spliced(before, history[done].change, written_in(history[..done]).size, after)

  spec changes = changes_of(history)
  spec chars = written_in(history[..done])
  claim written_in(history[..done + 1]) == chars + history[done].change.inserted
  claim if all_fit(changes) and spells(before, chars, text_after(changes[..done])) {
    spells(after, written_in(history[..done + 1]), text_after(changes[..done + 1]))
  }
}

proof fn splicing_keeps_account(
  before: [Serial],
  deleted: Map<Serial, Deletion>,
  change: Edit,
  now: Size,
  after: [Serial],
  deletions: Map<Serial, Deletion>,
) {
  require is_accounted_for(now, before, deleted), is_spliced(before, change, now, after)
  require every serial: Serial {
    deletions.has(serial)
      == (deleted.has(serial)
        or before[change.position..change.position + change.removed.size].has(serial))
  }

  claim is_accounted_for(now + change.inserted.size, after, deletions)

  (start, new) = (change.position, change.inserted.size)
  prove every serial: Serial {
    if now <= serial < now + new { after.has(serial) }
  } by {
    prove after[start + serial - now] == serial
  }
}
