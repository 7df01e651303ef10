// Flash cards. A card that's missed comes round again, until every one is known.
import calls
import icons { Icon }
import page
import ../../share/wording { Spelling }
import ../../src/collection { Card }
import ../../src/practice
import ./collection_screen { Topics }
import ./layout { Layout }
import ./standing_views { StandingBadge }

table Direction | label: Str           | prompt: Str {
  reading       | "Read Cherokee"      | "Read it aloud. What does it mean?"
  speaking      | "Say it in Cherokee" | "How do you say this in Cherokee?"
}

view PracticeScreen(edit topic: Text = "") at "/practice" in Layout {
  var seed = page.uuid()
  var direction = Direction.reading
  live dealt = Server.practice.deck(@topic, @seed)
  live shown = calls.keep_previous(@dealt)

  <title>"Practice"</title>
  <header>
    <h1>"Practice"</h1>
    <div class="segmented" role="group" aria-label="Direction">
      for choice in Direction.all key choice {
        <button aria-pressed={@direction == choice} on.click={@direction = choice}>
          {choice.label}
        </button>
      }
    </div>
  </header>
  if @dealt.failure is some(failure) { <p class="alert danger">{failure.message}</p> }
  if @shown.value is some(deck) {
    if deck.total > 0 {
      <Topics
        topics={deck.topics}
        total={deck.total}
        chosen={@topic}
        on.choose={(@topic, @seed) = (value, page.uuid())}
      />
    }
    if deck.cards.is_empty() {
      <p class="empty">
        "There's nothing to practice here until an elder approves some sentences."
      </p>
    } else {
      <Round
        key={deck.seed}
        cards={deck.cards}
        direction={@direction}
        on.again={@seed = page.uuid()}
      />
    }
  }
}

// This keeps only ids, so a card that's rejected meanwhile is gone at once.
view Round(cards: List<Card>, direction: Direction, on.again) {
  var known = List<Text>()
  var missed = List<Text>()
  live left = cards.filter(card => not @known.has(card.id))
  live next = @left.min_by(card => @missed.find_last_where(id => id == card.id) else -1)
  live done = cards.size - @left.size

  <div class="round">
    <progress aria-label="Cards known" value={@done} max={cards.size}></progress>
    <p class="muted" role="status">"{@done} of {cards.size} known"</p>
    if @next is some(card) {
      <FlashCard
        key={(card.id, @missed.size, direction)}
        card={card}
        direction={direction}
        on.answer={if value { @known.push(card.id) } else { @missed.push(card.id) }}
      />
    } else {
      <div class="card flash-card">
        <Icon name={icons.circle_check}/>
        <h2>"That's the round"</h2>
        <p>
          "You knew {cards.count(card => not @missed.has(card.id))} of {cards.size} on the first try."
        </p>
      </div>
      <div class="row">
        <button class="primary" autofocus on.click={on.again()}>"Deal again"</button>
      </div>
    }
  </div>
}

view FlashCard(card: Card, direction: Direction, on.answer: Bool) {
  var has_hint = false
  var is_turned = false

  <div class="card flash-card">
    <small class="muted">{direction.prompt}</small>
    <Faces
      spelling={card.sentence.spelling}
      direction={direction}
      has_hint={@has_hint}
      is_turned={@is_turned}
    />
    if not card.is_public { <StandingBadge standing={:for_class}/> }
  </div>
  <div class="row">
    if @is_turned {
      <button on.click={on.answer(false)}>"Ask me again"</button>
      <button class="primary" autofocus on.click={on.answer(true)}>"I knew it"</button>
    } else {
      if direction is :reading {
        <button disabled={@has_hint} on.click={@has_hint = true}>"Show phonetics"</button>
      }
      <button class="primary" autofocus on.click={@is_turned = true}>"Show the answer"</button>
    }
  </div>
}

view Faces(spelling: Spelling, direction: Direction, has_hint: Bool, is_turned: Bool) {
  <div class="spelled" aria-live="polite">
    if direction is :speaking { <p class="english question">{spelling.english}</p> }
    if direction is :reading or is_turned {
      <p class="syllabary" lang="chr">{spelling.syllabary}</p>
    }
    if has_hint or is_turned {
      <p class="phonetics" lang="chr-Latn">{spelling.phonetics}</p>
    }
    if direction is :reading and is_turned { <p class="english">{spelling.english}</p> }
  </div>
}
