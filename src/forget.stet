// Forgetting strokes is just a new catalog with a shorter history. Tidying removes their files.
import ./catalog
import ./history { History }
import ./map_folder
import ./turns { WritingTurn }

// Returns the strokes that were forgotten.
pub fn oldest(path: Path, count: Int) -> History {
  require count > 0

  // It has one turn and one commit, and succeeds just if that does.
  claim turns.begin_writing.calls.size <= 1 and catalog.commit.calls.size <= 1
  claim succeeds == (catalog.commit returned _)

  // It opens no region and no stroke's file, so neither their size nor their damage can matter.
  claim never uses files except [map_folder.open, turns.begin_writing, catalog.commit]

  // No cell changes, and no number is taken. The history loses just the strokes that it returns.
  claim before catalog.commit(_, saved) {
    any turns.begin_writing(_) returned turn {
      any WritingTurn.forget(_, _) returned forgotten {
        identical(saved.regions, turn.catalog.regions)
          and saved.strokes == turn.catalog.strokes
          and turn.catalog.history is some(before)
          and saved.history is some(after)
          and after.has_forgotten(before, count, forgotten)
      }
    }
  }

  claim WritingTurn.forget.calls.size <= 1
  claim if succeeds {
    last WritingTurn.forget returned forgotten and forgotten == result
  }

  folder = map_folder.open(path)
  var turn = turns.begin_writing(folder)
  forgotten = turn.forget(count)
  turn.commit()
  forgotten
}
