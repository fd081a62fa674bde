// The moss's guesses, and everyone whom it believes that it knows.
import ../rules/hunches { face_of }
import ../rules/look { Features, Look }
import ../session
import ../words/musings { Conclusion, Musing, musings }
import ../words/nicknames { nickname }
import ./controls { MoveButton }
import ./hunch { HunchControls }
import ./portrait { Portrait }

pub view Musings() {
  <p class="when">"Drying out"</p>
  <h2>"Who were they?"</h2>
  <ul class="musings">
    for i, musing in musings(session.life) key i { <Thought musing={musing}/> }
  </ul>
  <footer><MoveButton move={:go_on} label="Curl up and sleep"/></footer>
}

table label_for(conclusion: Conclusion) -> Str {
  :met        => "new"
  :recognized => "again"
  :corrected  => "I was wrong"
}

view Thought(musing: Musing) {
  face = face_of(session.life.memory, musing.sighting)

  <li class={musing.conclusion.name}>
    <div class="pair">
      <Dated year={musing.sighting.year} look={musing.sighting.look}/>
      if musing.likeness is some(likeness) {
        <span>
          if musing.conclusion == :met { "≠" } else { "=" }
        </span>
        <Dated year={likeness.year} look={likeness.look}/>
      }
    </div>
    <div>
      <h3 id="face-{face}">{musing.name} " " <small>{label_for(musing.conclusion)}</small></h3>
      <p>{musing.thought}</p>
      if musing.conclusion != :corrected { <HunchControls face={face}/> }
    </div>
  </li>
}

view Dated(year: Int, look: Look, has_hunch: Bool = false) {
  <figure>
    <Portrait look={look}/>
    if has_hunch {
      <i class="mark" role="img" aria-label="You had a hunch" data-tip="You had a hunch"></i>
    }
    <figcaption>"{year}"</figcaption>
  </figure>
}

pub view Acquaintances() {
  live memory = session.known

  <section class="acquaintances" aria-label="Everyone I know">
    <p class="when">"Everyone I know"</p>
    if @memory.figure_count == 0 {
      <p class="hint">"Nobody yet."</p>
    }
    <ul>
      for figure in 0..@memory.figure_count {
        <li>
          <div class="faces">
            for sighting in @memory.seen_as(figure) key sighting.year {
              <Dated
                year={sighting.year}
                look={sighting.look}
                has_hunch={session.hunches.has(face_of(@memory, sighting))}
              />
            }
          </div>
          <h3>{nickname(@memory, figure)}</h3>
        </li>
      }
    </ul>
  </section>
}

const mother = Features {
  skin: 0,
  hair: :copper,
  curl: :wavy,
  eyes: :green,
  nose: :button,
  has_freckles: true,
}

const daughter = Features { ..mother, nose: :long }
const granddaughter = Features { ..daughter, eyes: :hazel }

// The first screen shows the sort of mistake that's in store.
pub view Foretaste() {
  <section class="foretaste">
    <div class="faces">
      for (year, features) in [(1948, mother), (1977, daughter), (2009, granddaughter)] key year {
        <Dated year={year} look={Look { sex: :female, age: :grown, features }}/>
      }
    </div>
    <p>"“Dear old Copper. Sixty years I've known her, and she hasn't aged a day.”"</p>
  </section>
}
