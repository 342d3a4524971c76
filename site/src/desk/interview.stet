// What has been said so far, and the cue cards that can still be held up.
import icons { Icon }
import ../game
import ../rules/career { Career }
import ../rules/evidence { Evidence }
import ../rules/shows { Show }
import ../rules/speech { Prompt }
import ./readings { Readings }

pub view Interview(seen: Evidence, career: Career, on.look_up: Text, on.browse: Show) {
  <section class="interview" aria-label="Interview" tabindex="-1">
    <ol class="transcript" aria-live="polite">
      <Exchange
        seen={seen}
        prompt={:greeting}
        answer={seen.greeting}
        on.look_up={on.look_up(value)}
      />
      for place, cue in career.asked key place {
        <Exchange
          seen={seen}
          prompt={:cue(cue)}
          answer={seen.answers[place]}
          on.look_up={on.look_up(value)}
          on.browse={on.browse(cue)}
        />
      }
    </ol>
    if career.stage == :interview {
      <h2 class="eyebrow">
        "Cue cards · {career.questions_left().with_noun("question", "questions")} left"
      </h2>
      <ul class="cues">
        for cue in seen.cues {
          if career.can_ask(cue) { <CueCard show={cue} on.browse={on.browse(cue)}/> }
        }
      </ul>
    }
  </section>
}

view Exchange(seen: Evidence, prompt: Prompt, answer: Text?, on.look_up: Text, on.browse) {
  <li>
    <p class="question">
      match prompt {
        :greeting => "Welcome to Earth. Purpose of your visit?"
        :cue(show) => "{shows.cue(show)}"
      }
    </p>
    <div class="answer">
      if answer is some(line) {
        <blockquote>"“{line}”"</blockquote>
        <button class="link" aria-label="Look up “{line}”" on.click={on.look_up(line)}>
          <Icon name={icons.search}/>"Look up"
        </button>
        <Readings seen={seen} line={line}/>
      } else {
        <p class="static">"It opens its mouth, and static comes out."</p>
        <button class="link" on.click={on.browse()}>
          <Icon name={icons.book_open}/>"See what it missed"
        </button>
      }
    </div>
  </li>
}

view CueCard(show: Show, on.browse) {
  <li class="cue show-{show.name}">
    <button class="plain ask costly" on.click={game.ask(show)}>
      <span class="eyebrow">"{show.genre} · {show.title}"</span>
      {shows.cue(show)}
    </button>
    <button class="plain browse" aria-label="Episodes of {show.title}" on.click={on.browse()}>
      <Icon name={icons.book_open}/>"Episodes"
    </button>
  </li>
}
