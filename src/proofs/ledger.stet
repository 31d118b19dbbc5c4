part of ledger

spec fn is_spliced(before: [Serial], change: Edit, now: Int, after: [Serial]) -> Bool {
  (start, gone, new) = (change.position, change.removed.size, change.inserted.size)
  start + gone <= before.size
    and after.size == before.size - gone + new
    and every index in 0..after.size {
      after[index]
        == if index < start {
          before[index]
        } else if index < start + new {
          now + index - start
        } else {
          before[index - new + gone]
        }
    }
}

proof fn splicing_spells(
  before: [Serial],
  chars: [Char],
  text: [Char],
  change: Edit,
  after: [Serial],
) {
  require spells(before, chars, text),
    fits(text, change),
    is_spliced(before, change, chars.size, after)
  claim spells(after, chars + change.inserted, edited(text, change))
}

proof fn one_more_stroke(history: [Stroke], done: Int, before: [Serial], after: [Serial]) {
  require 0 <= done < history.size
  require is_spliced(before, history[done].change, written_in(history[..done]).size, after)

  spec changes = changes_of(history)
  spec chars = written_in(history[..done])
  claim written_in(history[..done + 1]) == chars + history[done].change.inserted
  claim if all_fit(changes) and spells(before, chars, text_after(changes[..done])) {
    spells(after, written_in(history[..done + 1]), text_after(changes[..done + 1]))
  }

  prove written_in(history[..done + 1]) == chars + history[done].change.inserted
  prove text_after(changes[..done + 1]) == edited(text_after(changes[..done]), changes[done])
  if all_fit(changes) and spells(before, chars, text_after(changes[..done])) {
    splicing_spells(before, chars, text_after(changes[..done]), changes[done], after)
  }
}

proof fn splicing_keeps_account(
  before: [Serial],
  deleted: Map<Serial, Deletion>,
  change: Edit,
  now: Size,
  after: [Serial],
  deletions: Map<Serial, Deletion>,
) {
  require is_accounted_for(now, before, deleted), is_spliced(before, change, now, after)
  require every serial: Serial {
    deletions.has(serial)
      == (deleted.has(serial)
        or before[change.position..change.position + change.removed.size].has(serial))
  }

  claim is_accounted_for(now + change.inserted.size, after, deletions)

  (start, gone, new) = (change.position, change.removed.size, change.inserted.size)
  prove every index in 0..before.size {
    before[index] < now and not deleted.has(before[index])
  } by {
    prove before.has(before[index])
  }

  prove every index in 0..before.size {
    deletions.has(before[index]) == (start <= index < start + gone)
  }

  prove every serial: Serial {
    if deletions.has(serial) { serial < now }
  }

  prove every index in 0..after.size {
    after[index] < now + new and not deletions.has(after[index])
  }

  prove every index in 0..start { after.has(before[index]) } by {
    prove after[index] == before[index]
  }

  prove every index in start + gone..before.size { after.has(before[index]) } by {
    prove after[index - gone + new] == before[index]
  }

  prove every serial: Serial {
    if now <= serial < now + new { after.has(serial) }
  } by {
    prove after[start + serial - now] == serial
  }

  prove every serial: Serial {
    if serial < now and not deletions.has(serial) { after.has(serial) }
  } by {
    prove before.has(serial)
  }
}
