// The episodes of one log, and the attempt that each of its letters was written for.
import ./episodes { Attempt, Episode }
import ./page { EpisodeId, Page, Word }
import ./writings { Writing }

pub data Trails {
  episodes: List<Episode> = [],  // One that has been joined to another is left with no attempts.
  origins: List<Origin?> = [],   // By serial.
}

// The attempt that a letter was written for.
pub data Origin { episode: EpisodeId, attempt: Size }

pub fn Trails.latest_attempt(self, id: EpisodeId) -> Origin {
  Origin { episode: id, attempt: @episodes[id].attempts.size - 1 }
}

// That attempt, and those that followed it in its episode.
pub fn Trails.tries_from(self, origin: Origin) -> [Attempt] {
  @episodes[origin.episode].attempts[origin.attempt..]
}

// A word that has only been parted from another is as old as that one.
pub fn Trails.begin_episode(edit self, draft: Page, word: Word, writing: Writing) -> EpisodeId {
  began = if writing.times_of(word).first() is some(time) {
    time.shown
  } else {
    parent = draft.cells[word.indexes[0]].episode else panic("an older letter has an episode")
    @episodes[parent].began
  }

  @episodes.push(Episode { began, last_touched: began })
  @episodes.size - 1
}
