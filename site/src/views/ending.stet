// The memoir and the chronicle, side by side, and then the family as it really was.
import browser
import ../paint/brush { Pen }
import ../paint/kitchen { long_after, paint_kitchen }
import ../paint/tableau { tableau_of }
import ../rules/hunches { Hunches }
import ../rules/life { Life }
import ../rules/newcomers { surname }
import ../rules/progress { House }
import ../rules/score { Score }
import ../rules/verdict
import ../words/household { generations }
import ../words/memoir { Passage, last_words, legacy, namesake_sentences, passages }
import ../words/scoring { final_score, remarks, score_sentence }
import ./canvas { keep_painted }
import ./portrait { Portrait }
import ./sending { SendHouse }

pub view Ending(life: Life, hunches: Hunches, on.leave) {
  live closing = last_words(life)
  live score = final_score(life, hunches)

  <main id="panel" class="ending" tabindex="-1">
    <Tally life={life} score={@score}/>
    <div class="book">
      <div class="spread heading">
        <h2 class="memoir">"My Life So Far"<small>"A memoir, by the moss"</small></h2>
        <h2 class="chronicle">
          "What Happened"
          <small>"The chronicle of the {surname(life.house)} house, No. {life.house}"</small>
        </h2>
      </div>
      for passage in passages(life) {
        <Spread life={life} hunches={hunches} passage={passage}/>
      }
      <div class="spread closing">
        <div class="memoir"><p>{@closing.0}</p></div>
        <div class="chronicle">
          <p>{@closing.1}</p>
          if @score is some(score) { <p>{score_sentence(score)}</p> }
          if legacy(life) is some(text) { <p class="swayed">{text}</p> }
          for i, sentence in namesake_sentences(life) key i { <p class="namesake">{sentence}</p> }
        </div>
      </div>
    </div>
    <Household life={life}/>
    <footer>
      <SendHouse key={life.house} house={House(life.house)}/>
      <button class="primary" on.click={on.leave()}>"Find another sill"</button>
    </footer>
  </main>
}

view Tally(life: Life, score: Score?) {
  live guesses = verdict.guesses(life)

  <dl class="tally">
    <div><dt>"Wakings"</dt><dd>"{life.wakings.size} of 12"</dd></div>
    <div>
      <dt>"People seen"</dt>
      <dd>"{verdict.people_seen(@guesses).size} of {life.family.people.size}"</dd>
    </div>
    <div>
      <dt>"Faces mistaken"</dt>
      <dd>"{@guesses.count(guess => not guess.is_right())} of {@guesses.size}"</dd>
    </div>
    <div><dt>"Minds changed"</dt><dd>"{verdict.minds_changed(life)}"</dd></div>
    if score is some(it) {
      <div class="score"><dt>"You against the moss"</dt><dd>"{it.player} to {it.moss}"</dd></div>
    }
  </dl>
}

view Spread(life: Life, hunches: Hunches, passage: Passage) {
  live remarked = if passage.is_waking { remarks(life, hunches, passage.from) } else { [] }

  <div class="spread" class.waking={passage.is_waking} class.slept={not passage.is_waking}>
    <div class="memoir">
      if passage.is_waking { <Keepsake life={life} year={passage.from}/> }
      <div>
        <p>{passage.memoir}</p>
        for i, thought in passage.afterthoughts key i { <p class="afterthought">{thought}</p> }
      </div>
    </div>
    <div class="chronicle">
      for record in passage.records {
        <div class="record">
          <b>"{record.year}"</b>
          <div>
            <p>{record.text}</p>
            if record.influence is some(text) {
              <p class="influence" class.swayed={record.is_swayed}>{text}</p>
            }
            for i, mistake in passage.mistakes key i { <p class="mistake">{mistake}</p> }
            for i, remark in @remarked key i {
              <p class="remark {remark.outcome.name}">{remark.text}</p>
            }
          </div>
        </div>
      }
    </div>
  </div>
}

fn paint_keepsake(pen: Pen, life: Life, year: Int) {
  // This crops the curtains and the sill, to leave more room for the faces.
  pen.scale(0.6, 0.6)
  pen.translate(-90, -45)
  paint_kitchen(pen, tableau_of(life.family, life.family.entry(year)), long_after, 0.0)
}

// A keepsake keeps the scene that it was first given, so its key replaces it if the life is another
// one.
view Keepsake(life: Life, year: Int) {
  <canvas
    key={(life.house, copy life.wakings)}
    width="480"
    height="300"
    role="img"
    aria-label="The kitchen in {year}"
    on.mount={await keep_painted(element, pen => paint_keepsake(pen, life, year))}
  ></canvas>
}

view Household(life: Life) {
  <section class="household">
    <h2>"Who was who"</h2>
    for i, row in generations(life) key i {
      <ul>
        for member in row {
          <li class.unseen={member.known_as is none}>
            <Portrait look={member.look}/>
            <h3>{member.name}</h3>
            <p>{member.dates}</p>
            <p>{member.place}</p>
            <p class="known-as">{member.known_as else "Never seen"}</p>
          </li>
        }
      </ul>
    }
  </section>
}
