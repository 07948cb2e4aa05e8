// The board as the public would see it at another level, for staff to read through.
import widgets/tabs
import ../../share/levels { Level }
import ../../src/coverage
import ./desk_layout { DeskLayout }
import ./entry_card { EntryCard }

view PreviewScreen(edit level: Level = :watch) at "/desk/preview" in DeskLayout {
  live entries = await Server.coverage.preview(@level)

  <title>"Preview a level"</title>
  <hgroup>
    <h1>"Preview a level"</h1>
    <p>
      "Read the board as the public would. Only staff see this, and it doesn't change the level."
    </p>
  </hgroup>
  <tabs.Tabs
    id="preview"
    aria-label="Level"
    items={Level.all}
    selected={@level}
    on.select={@level = value}
  >
    view label(choice) { {choice.title} }
  </tabs.Tabs>
  <tabs.Panel id="preview" class="stack preview">
    if @entries.is_empty() { <p class="empty">"Nobody has asked a question yet."</p> }
    for entry in @entries {
      <EntryCard entry={entry} may_be_old={false}>
        <a class="button small" href="/desk/questions/{entry.id}?level={@level.name}">
          if entry.answer is none { "Write an answer" } else { "Edit" }
        </a>
      </EntryCard>
    }
  </tabs.Panel>
}
