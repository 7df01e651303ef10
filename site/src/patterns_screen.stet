// The list of patterns.
import ../../src/patterns
import ./layout { Layout }

view PatternsScreen() at "/patterns" in Layout {
  live listed = await Server.patterns.list()

  <title>"Patterns"</title>
  <h1>"Patterns"</h1>
  <ul class="list">
    for pattern in @listed {
      <li><p class="english">{pattern.frame.english}</p></li>
    }
  </ul>
}
