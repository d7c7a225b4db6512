// The format in which earlier versions saved every round under one key. It's still read, and never
// written, since tabs that saved it at the same instant erased each other's rounds.
import json { Json }
import ./entry { Entry }

// The round that was played most recently comes last.
pub data OldDiary { entries: List<Entry> = [] }
pub OldDiary is Json

pub proof fn an_old_diary_reads_back(diary: OldDiary) {
  claim json.try_decode<OldDiary>(json.encode(diary)) == diary
}
