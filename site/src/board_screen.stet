// The first screen: the current level, and the questions with their answers for it.
import icons { Icon }
import extra/data_table/pagination { Pagination }
import ../../share/topics { Topic }
import ../../src/board { Order }
import ../../src/following
import ./ask_screen { TopicOptions }
import ./entry_list { EntryList }
import ./layout { Layout }
import ./level_views { LevelBanner }

view BoardScreen(
  edit search: Text = "",
  edit topic: Topic? = none,
  edit order: Order = :most_followed,
  edit page: Int = 1,
) at "/" in Layout {
  live shown = await Server.board.list(@search, @topic, @order, @page)
  live followed = await Server.following.ids()

  <LevelBanner bulletin={@shown.bulletin}/>
  <header>
    <hgroup>
      <h1 id="questions" tabindex="-1">"Questions from residents"</h1>
      <p role="status" class="total">{@shown.total.with_noun("question", "questions")}</p>
    </hgroup>
    <a class="button primary" href="/ask"><Icon name={icons.plus}/>"Ask a question"</a>
  </header>
  <div class="filters" role="search">
    <input
      type="search"
      aria-label="Search"
      placeholder="Search questions and answers"
      value={edit @search}
      on.input={@page = 1}
    />
    <select aria-label="Topic" value={edit @topic} on.change={@page = 1}>
      <option value="">"All topics"</option>
      <TopicOptions/>
    </select>
    <select aria-label="Order" value={edit @order} on.change={@page = 1}>
      <option value="most_followed">"Most followed"</option>
      <option value="newest">"Newest"</option>
    </select>
  </div>
  if @shown.total > 0 {
    <EntryList entries={@shown.entries} bulletin={@shown.bulletin} followed={@followed}/>
  } else if @search.is_blank() and @topic is none {
    <p class="empty">"Nobody has asked a question yet."</p>
  } else {
    <p class="empty">"No question matches. Try fewer words, or ask it yourself."</p>
  }
  if @shown.page_count > 1 {
    <Pagination
      page={@shown.page}
      page_count={@shown.page_count}
      on.change={
        @page = value
        Window.focus("questions")
      }
    />
  }
}
