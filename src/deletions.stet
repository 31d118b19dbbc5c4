// Marks the words of a deleted sentence as rewritten, and takes the mark off if it comes back.
import ./edits { Edit }
import ./episodes { Episode }
import ./page { EpisodeId, Page, Span }
import ./retyping
import ./sentences

pub type DeletedSentences {
  went_with: Map<EpisodeId, EpisodeId> = Map(),  // For each of their words, its sentence's first.
}

pub fn DeletedSentences.new() -> DeletedSentences { DeletedSentences {} }

// This span has just been struck out.
pub fn DeletedSentences.notice(edit self, edit followed: [Episode], draft: Page, struck: Span) {
  proved require struck.start <= struck.end <= draft.cells.size
    and every index in struck.start..struck.end { draft.cells[index].is_struck }
  spec cells = draft.cells

  // Every word of a sentence that has been wiped out is marked as rewritten.
  claim every sentence: Span {
    if sentences.is_wiped_out(cells, sentence) and sentences.overlaps(sentence, struck) {
      every index in sentence.start..sentence.end {
        if cells[index].episode is some(id) and not cells[index].is_stop() {
          followed.get(id)?.fate == :rewritten
        }
      }
    }
  }

  // No other word's episode is touched.
  claim any gone: Span {
    sentences.is_whole_and_gone(cells, gone) and every id, episode in old followed {
      identical(followed[id], episode) or sentences.has_word(cells[gone.start..gone.end], id)
    }
  }

  deleted = sentences.deleted_with(draft, struck)

  @mark_all_rewritten(edit followed, sentences.episodes_of_each(draft.in_span(deleted)))
}

fn DeletedSentences.mark_all_rewritten(
  edit self,
  edit followed: [Episode],
  deleted: [List<EpisodeId>],
) {
  claim every sentence in deleted {
    every id in sentence { followed.get(id)?.fate == :rewritten }
  }

  claim every id, episode in old followed {
    identical(followed[id], episode) or any sentence in deleted { sentence.has(id) }
  }

  for sentence in deleted { @mark_rewritten(edit followed, sentence) }
}

fn DeletedSentences.mark_rewritten(edit self, edit followed: [Episode], sentence: [EpisodeId]) {
  claim every id in sentence { followed.get(id)?.fate == :rewritten }
  claim every id, episode in old followed { identical(followed[id], episode) or sentence.has(id) }

  first = sentence.first_where(id => followed[id].fate != :rewritten) else return
  for id in sentence {
    if followed[id].fate == :rewritten { continue }  // It went with an earlier sentence.
    followed[id].fate = :rewritten
    @went_with[id] = first
  }
}

// A sentence isn't deleted after all if any of its words comes back. Returns all of its words.
pub fn DeletedSentences.revive(
  edit self,
  edit followed: [Episode],
  returning: Set<EpisodeId>,
) -> Set<EpisodeId> {
  first_words = Set.of(returning.filter_map(id => @went_with.get(id)))
  revived =
    @went_with.filter_map((id, first) => if first_words.has(first) { some(id) } else { none })
  for id in revived {
    followed[id].fate = :removed
    _ = @went_with.swap_remove(id)
  }

  Set.of(revived)
}

// A suggestion may be logged as replacing whole sentences, when it only corrects them.
pub fn DeletedSentences.revive_corrected(
  edit self,
  edit followed: [Episode],
  replaced: [EpisodeId],
  suggestion: Edit,
) {
  repeated = retyping.repeated_words(suggestion.removed, suggestion.inserted)
  deleted = replaced.filter(id => @went_with.has(id))
  for _, sentence in deleted.group_by(id => @went_with[id]) {
    if retyping.is_kept_by(sentence.map(id => followed[id].latest().word()), repeated) {
      _ = @revive(edit followed, Set.of(sentence))
    }
  }
}
