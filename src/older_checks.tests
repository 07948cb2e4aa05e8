// Data that was saved before there were checks.
import test_tabs { open_tab }
import server/private_rows { Private }
import server/saved_state
import server/scenarios { kill, start }
import server/store
import ../share/answer_content { Content }
import ../share/levels { Level }
import ../share/topics { Topic }
import ./account { signed_in }
import ./answer_sheet { Signature }
import ./due_list
import ./helpers/deeds { confirm, retick, reword_to, set_level }
import ./helpers/lookups { due_levels, last_checkers }
import ./helpers/older_data { OlderSheet, save_older, sheet_with }
import ./helpers/pages { caution, small_print }
import ./main { play_after }
import ./people { invited }

// The saved types, as that release had them.
data OlderRecord { level: Level, note: Text, officer_id: Text, recorded_at: Moment }
data OlderQuestion { text: Text, topic: Topic, asker_id: Text, asked_at: Moment }

data OlderAnswer {
  content: Content,
  author_id: Text,
  saved_at: Moment,
  earlier: Map<Level, Signature>,
}

type OlderState {
  names: store.Table<Text, Text> = store.Table(),
  level_records: store.Table<Int, OlderRecord> = store.Table(),
  questions: store.Table<Text, OlderQuestion> = store.Table(),
  sheets: store.Table<Text, Private<OlderSheet<OlderAnswer>>> = store.Table(),
}

OlderState is store.Tables

OlderState is saved_state.Stored {
  fn rules(_before: OlderState, _after: OlderState, edit _tx: saved_state.Tx) {}
}

// Watch was recorded 100 hours ago, Warning 48 hours ago, and Watch 12 hours ago. Each answer comes
// with its question's id.
fn save_before_checks(answers: [(Text, OlderAnswer)]) {
  now = Clock.now()
  save_older<OlderState>(db => {
    for name in ["Sam", "Tia"] { db.names.insert(name, name) }
    for i, (level, age) in [(Level.watch, 100h), (Level.warning, 48h), (Level.watch, 12h)] {
      record = OlderRecord { level, note: "", officer_id: "", recorded_at: now - age }
      db.level_records.insert(i + 1, record)
    }

    for (id, answer) in answers {
      db.questions.insert(id, OlderQuestion {
        text: "{id}?",
        topic: :other,
        asker_id: "",
        asked_at: Moment.epoch(),
      })

      db.sheets.insert(id, sheet_with(answer))
    }
  })
}

fn yes_by(author_id: Str, age: Duration, levels: List<Level> = [:watch]) -> OlderAnswer {
  saved_at = Clock.now() - age
  OlderAnswer { content: Content { text: "Yes.", levels }, author_id, saved_at, earlier: Map() }
}

test "in older data, a level's check is the name and time that it shows" with scenarios, test_tabs {
  play_after(
    () => save_before_checks([("bridge", yes_by("Sam", 72h)), ("water", yes_by("Tia", 24h))]),
    () => {
      tia = invited("tia", :scientist).0
      rows = tia.send(Server.due_list.list()).rows
      expect rows.map(it => it.answer.question.wording) == ["bridge?"]
        and rows[0].check.last.checker == "Sam"
      expect rows[0].check.reasons == [:level_rose]
      expect small_print(open_tab("/", browser: "visitor"))
        == ["Answer for Watch · Sam · 3 days ago", caution, "Answer for Watch · Tia · 1 day ago"]

      confirm(tia, "bridge", [:watch])
      kill()
      start([])
      expect due_levels(tia).is_empty() and last_checkers(tia, "bridge") == ["tia"]

      reword_to(tia, "water", "Is the water safe?")
      expect tia.send(Server.due_list.list()).rows.map(it => copy it.check.reasons) == [[:reworded]]
    },
  )
}

test "an older answer's levels keep their own checks when another is ticked" with scenarios {
  play_after(
    () => {
      var shared = yes_by("Tia", 24h, levels: [:advisory, :watch])
      shared.earlier[:advisory] = Signature { author_id: "Sam", saved_at: Clock.now() - 72h }
      save_before_checks([("bridge", shared)])
    },
    () => {
      admin = signed_in("admin")
      retick(admin, "bridge", :watch, [:normal, :advisory, :watch])
      expect last_checkers(admin, "bridge") == ["Admin", "Sam", "Tia"]
      expect due_levels(admin) == [:advisory]
      set_level(admin, :warning)
      expect due_levels(admin) == [:watch, :normal, :advisory]
    },
  )
}
