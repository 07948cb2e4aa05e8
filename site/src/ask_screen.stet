// Where a resident asks a question. A visitor is asked to sign in first.
import calls
import router
import ../../share/topics { Topic }
import ../../src/account
import ../../src/questions
import ./layout { Field, Layout }

view AskScreen() at "/ask" in Layout {
  live name = await Server.account.my_name()
  var typed = ""

  <title>"Ask a question"</title>
  <hgroup>
    <h1>"What would you like to know, {@name}?"</h1>
    <p>
      "Everyone will see your question, but only staff will see your name. Leave out anything personal."
    </p>
  </hgroup>
  <form
    class="card full"
    on.submit={
      id = await Server.questions.ask(form)
      router.push("/questions/{id}")
    }
  >
    <Field
      label="Your question"
      name="text"
      placeholder="Is the summit trail open?"
      required
      autocomplete="off"
      on.input={@typed = value}
    />
    <SimilarQuestions typed={@typed}/>
    <label>
      "What's it about?"
      <select name="topic" value="other"><TopicOptions/></select>
    </label>
    <footer><button class="primary">"Ask the observatory"</button></footer>
  </form>
  <p class="muted">
    "If you're in danger, call the emergency services. Don't wait for an answer here."
  </p>
}

view SimilarQuestions(typed: Text) {
  live latest = Server.questions.similar(typed)
  live similar = calls.keep_previous(@latest)

  if @similar.value is some(found) and not found.is_empty() {
    <aside class="similar">
      <small>"Has it been asked already? You can follow one of these instead."</small>
      for question in found {
        <a class="written" href="/questions/{question.id}">{question.text}</a>
      }
    </aside>
  }
}

pub view TopicOptions() {
  for topic in Topic.all { <option value={topic.name}>{topic.title}</option> }
}
