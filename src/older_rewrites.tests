// Data that was saved before earlier words were kept.
import server/private_rows { Private }
import server/saved_state
import server/scenarios { anonymous }
import server/store
import ../share/answer_content { Content }
import ../share/levels { Level }
import ./access { ShownEarlierWords }
import ./answer_sheet { Check, Signature }
import ./board
import ./helpers/deeds { rewrite }
import ./helpers/older_data { OlderSheet, save_older, sheet_with }
import ./main { play_after }
import ./people { invited }
import ./state { LevelRecord, Question }

// The one saved type that has changed since, as that release had it.
data OlderAnswer {
  content: Content,
  author_id: Text,
  saved_at: Moment,
  earlier: Map<Level, Signature> = Map(),
  checks: Map<Level, Check> = Map(),
  revision: Int = 0,
}

type OlderState {
  names: store.Table<Text, Text> = store.Table(),
  level_records: store.Table<Int, LevelRecord> = store.Table(),
  questions: store.Table<Text, Question> = store.Table(),
  sheets: store.Table<Text, Private<OlderSheet<OlderAnswer>>> = store.Table(),
}

OlderState is store.Tables

OlderState is saved_state.Stored {
  fn rules(_before: OlderState, _after: OlderState, edit _tx: saved_state.Tx) {}
}

fn answer_by(author_id: Text, text: Text, saved_at: Moment, revision: Int) -> OlderAnswer {
  var answer = OlderAnswer {
    content: Content { text, levels: [:watch] },
    author_id,
    saved_at,
    revision,
  }

  answer.checks[:watch] = Check {
    signature: Signature { author_id, saved_at },
    level_records: 1,
    rewordings: 0,
  }

  answer
}

// At Watch, Sam wrote of the school, and an hour later Tia changed it to the harbour.
fn save_before_earlier_words() {
  began = Moment.epoch()
  save_older<OlderState>(db => {
    for name in ["Sam", "Tia"] { db.names.insert(name, name) }
    db.level_records.insert(1, LevelRecord {
      level: :watch,
      note: "",
      officer_id: "",
      recorded_at: began,
      is_after_older_checks: true,
    })

    db.questions.insert("gather", Question {
      text: "Where do we gather?",
      topic: :other,
      asker_id: "",
      asked_at: began,
    })

    db.sheets.insert("gather", sheet_with(answer_by("Sam", "Meet at the school.", began, 0)))
  })

  save_older<OlderState>(db => {
    db.sheets.put("gather", sheet_with(answer_by("Tia", "Meet at the harbour.", began + 1h, 1)))
  })
}

test "older data has no earlier words until the next rewrite" with scenarios {
  play_after(
    () => save_before_earlier_words(),
    () => {
      page = anonymous().send(Server.board.one("gather"))
      expect page.entry.answer?.text == "Meet at the harbour." and page.earlier_words is none

      sam = invited("sam", :scientist).0
      rewrite(sam, "gather", :watch, "Meet at the church.")
      expect anonymous().send(Server.board.one("gather")).earlier_words == ShownEarlierWords {
        text: "Meet at the harbour.",
        author: "Tia",
        saved_at: Moment.epoch() + 1h,
      }
    },
  )
}
