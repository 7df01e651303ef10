// The list of patterns, which is also an elder's list of what to read.
import icons { Icon }
import text_search
import unicode
import widgets/relative_time { RelativeTime }
import widgets/tabs
import ../../src/account
import ../../src/patterns { Listed }
import ./layout { Layout, may }
import ./renaming { RenameDialog }
import ./spelling_views { Frame }
import ./standing_views { TallyBar }

table Shelf   | label: Str    | when_empty: Str {
  waiting     | "Waiting"     | "Nothing is waiting for an elder."
  handed_back | "Handed back" | "No pattern has been handed back."
  mine        | "Mine"        | "You haven't written a pattern yet."
  every       | "All"         | "There are no patterns yet."
}

fn Shelf.has(self, pattern: Listed) -> Bool {
  match self {
    :waiting => pattern.tally.waiting > 0 and not pattern.is_handed_back
    :handed_back => pattern.is_handed_back
    :mine => pattern.is_mine
    :every => true
  }
}

fn matches(pattern: Listed, search: Str) -> Bool {
  wording = pattern.wording
  spellings =
    (wording.first_words + wording.second_words).map(word => word.spelling) + [wording.frame]
  lines = spellings.map(it => "{it.syllabary} {it.phonetics} {it.english}")
  text = "{wording.topic} {pattern.author} {lines.join(" ")}"
  unicode.words(search).all(word => text_search.contains(text, word))
}

view PatternsScreen(edit show: Shelf? = none, edit search: Text = "") at "/patterns" in Layout {
  live listed = await Server.patterns.list()
  live me = await Server.account.me()
  live shelf = @show else if may(@me, :decide) { Shelf.waiting } else { Shelf.every }
  live found = @listed.filter(pattern => matches(pattern, @search))
  live shown = @found.filter(pattern => @shelf.has(pattern))
  var is_renaming = false

  <title>"Patterns"</title>
  <header>
    <hgroup>
      <h1>"Patterns"</h1>
      <p>"One sentence with a blank or two, and the words that fill them."</p>
    </hgroup>
    if may(@me, :rename_topics) and not @listed.is_empty() {
      <button on.click={@is_renaming = true}><Icon name={icons.pencil}/>"Rename a topic"</button>
    }
    <a class="button primary" href="/new-pattern"><Icon name={icons.plus}/>"New pattern"</a>
  </header>
  if @is_renaming {
    <RenameDialog listed={@listed} on.close={@is_renaming = false}/>
  }
  if not @listed.is_empty() {
    <div class="row tools">
      <input
        type="search"
        aria-label="Search"
        placeholder="Search by word, topic or author"
        value={edit @search}
      />
    </div>
  }
  <tabs.Tabs
    id="shelves"
    aria-label="Patterns"
    items={Shelf.all}
    selected={@shelf}
    on.select={@show = value}
  >
    view label(tab) { "{tab.label} ({@found.count(pattern => tab.has(pattern))})" }
  </tabs.Tabs>
  <tabs.Panel id="shelves">
    if @shown.is_empty() {
      <p class="empty">
        if @search.is_blank() { "{@shelf.when_empty}" } else { "No pattern here matches that." }
      </p>
    }
    <ul class="cards">
      for pattern in @shown { <PatternCard pattern={pattern}/> }
    </ul>
  </tabs.Panel>
}

view PatternCard(pattern: Listed) {
  <li>
    <a class="card pattern-card" href="/patterns/{pattern.id}">
      <p class="eyebrow row">
        {pattern.wording.topic}
        if pattern.is_handed_back { <span class="badge warning end">"Handed back"</span> }
      </p>
      <Frame wording={pattern.wording}/>
      <TallyBar tally={pattern.tally}/>
      <small class="muted">
        "{pattern.author} · " <RelativeTime at={pattern.changed_at} is_past={true}/>
      </small>
    </a>
  </li>
}
