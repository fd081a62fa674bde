// The moss's guesses, and everyone whom it believes that it knows.
import ../rules/memory { Sighting }
import ../session
import ../words/musings { Conclusion, Musing, musings }
import ../words/nicknames { nickname }
import ./controls { MoveButton }
import ./portrait { Portrait }

pub view Musings() {
  <p class="when">"Drying out"</p>
  <h2>"Who were they?"</h2>
  <ul class="musings">
    for i, musing in musings(session.life) key i { <Thought musing={musing}/> }
  </ul>
  <footer><MoveButton move={:go_on} label="Curl up and sleep"/></footer>
}

table verdict(conclusion: Conclusion) -> Str {
  :met        => "new"
  :recognized => "again"
  :corrected  => "I was wrong"
}

view Thought(musing: Musing) {
  <li class={musing.conclusion.name}>
    <div class="pair">
      <Dated sighting={musing.face}/>
      if musing.likeness is some(likeness) {
        <span>
          if musing.conclusion == :met { "≠" } else { "=" }
        </span>
        <Dated sighting={likeness}/>
      }
    </div>
    <div>
      <h3>{musing.name} " " <small>{verdict(musing.conclusion)}</small></h3>
      <p>{musing.thought}</p>
    </div>
  </li>
}

view Dated(sighting: Sighting) {
  <figure><Portrait look={sighting.look}/><figcaption>"{sighting.year}"</figcaption></figure>
}

pub view Acquaintances() {
  live memory = session.known

  <section class="acquaintances" aria-label="Everyone I know">
    <p class="when">"Everyone I know"</p>
    if @memory.figure_count == 0 {
      <p class="hint">"Nobody yet."</p>
    }
    <ul>
      for figure in 0..@memory.figure_count {
        <li>
          <div class="faces">
            for sighting in @memory.seen_as(figure) key sighting.year {
              <Dated sighting={sighting}/>
            }
          </div>
          <h3>{nickname(@memory, figure)}</h3>
        </li>
      }
    </ul>
  </section>
}
