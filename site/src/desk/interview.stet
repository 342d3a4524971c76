// What has been said so far, and the cue cards that can still be held up.
import ../game
import ../rules/career { Career }
import ../rules/cases { Case }
import ../rules/shows { Show }
import ../rules/speech { Prompt }

pub view Interview(case: Case, career: Career) {
  <section class="interview" aria-label="Interview" tabindex="-1" autofocus>
    <ol class="transcript" aria-live="polite">
      <Exchange case={case} prompt={:greeting}/>
      for cue in career.asked { <Exchange case={case} prompt={:cue(cue)}/> }
    </ol>
    if career.stage == :interview {
      <h2 class="eyebrow">
        "Cue cards · {career.questions_left().with_noun("question", "questions")} left"
      </h2>
      <ul class="cues">
        for cue in case.cues {
          if career.can_ask(cue) { <CueCard show={cue}/> }
        }
      </ul>
    }
  </section>
}

view Exchange(case: Case, prompt: Prompt) {
  <li>
    <p class="question">
      match prompt {
        :greeting => "Welcome to Earth. Purpose of your visit?"
        :cue(show) => "{shows.cue(show)}"
      }
    </p>
    <div class="answer">
      if case.answer(prompt) is some(line) {
        <blockquote>"“{line}”"</blockquote>
      } else {
        <p class="static">"It opens its mouth, and static comes out."</p>
      }
    </div>
  </li>
}

view CueCard(show: Show) {
  <li class="cue show-{show.name}">
    <button class="plain ask" on.click={game.ask(show)}>
      <span class="eyebrow">{show.title}</span>
      {shows.cue(show)}
    </button>
  </li>
}
