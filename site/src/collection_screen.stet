// The first screen, where anyone browses the sentences that are approved for them.
import icons { Icon }
import extra/data_table/pagination { Pagination }
import ../../src/account
import ../../src/collection { Card, Topic }
import ./layout { Layout, may }
import ./rejecting
import ./spelling_views { Spelled }
import ./standing_views { StandingBadge }

view CollectionScreen(
  edit topic: Text = "",
  edit search: Text = "",
  edit page: Int = 1,
) at "/" in Layout {
  live results = await Server.collection.browse(@topic, @search, @page)
  live me = await Server.account.me()

  <title>"Sentences an Elder Approved"</title>
  <header>
    <hgroup>
      <h1>"Sentences an elder approved"</h1>
      <p>"Cherokee to read and practice, from patterns that a fluent speaker has looked over."</p>
    </hgroup>
    if @results.total > 0 {
      <a class="button primary" href="/practice?topic={@topic}">
        <Icon name={icons.layers}/>"Practice with cards"
      </a>
    }
  </header>
  if @me is not none and not may(@me, :see_class) {
    <p class="alert">
      "You've joined. Once a coordinator lets you into the class, you'll see its sentences here too."
    </p>
  }
  if @results.total == 0 {
    <p class="empty">
      "There are no sentences here yet. They'll appear as an elder approves them."
    </p>
  } else {
    <Topics
      topics={@results.topics}
      total={@results.total}
      chosen={@topic}
      on.choose={(@topic, @page) = (value, 1)}
    />
    <div class="row tools">
      <input
        type="search"
        aria-label="Search"
        placeholder="Search in syllabary, phonetics or English"
        value={edit @search}
        on.input={@page = 1}
      />
      <p class="muted" role="status">{@results.found.with_noun("sentence", "sentences")}</p>
      <button class="ghost end wide-only" on.click={Window.print()}>
        <Icon name={icons.printer}/>"Print this page"
      </button>
    </div>
    if @results.found == 0 { <p class="empty">"No sentence matches that."</p> }
    <ul class="cards">
      for card in @results.cards {
        <SentenceCard card={card} can_reject={may(@me, :decide)}/>
      }
    </ul>
    if @results.page_count > 1 {
      <Pagination
        page={@results.page}
        page_count={@results.page_count}
        on.change={
          @page = value
          Window.scroll_to("topics")
        }
      />
    }
  }
}

// An empty name stands for every topic.
pub view Topics(topics: List<Topic>, total: Int, chosen: Str, on.choose: Text) {
  <div id="topics" class="topics" role="group" aria-label="Topics">
    <button aria-pressed={chosen.is_empty()} on.click={on.choose("")}>
      "Everything " <small>"{total}"</small>
    </button>
    for topic in topics {
      <button aria-pressed={chosen == topic.name} on.click={on.choose(topic.name)}>
        "{topic.name} "
        <small>"{topic.count}"</small>
      </button>
    }
  </div>
}

view SentenceCard(card: Card, can_reject: Bool) {
  <li class="card sentence-card">
    <Spelled spelling={card.sentence.spelling}/>
    <div class="row">
      <small class="muted">{card.sentence.topic}</small>
      if not card.is_public { <StandingBadge standing={:for_class}/> }
      if can_reject {
        <button
          class="ghost small end"
          aria-label="Reject: {card.sentence.spelling.english}"
          on.click={rejecting.ask([card.sentence])}
        >
          "Reject"
        </button>
      }
    </div>
  </li>
}
