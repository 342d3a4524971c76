import icons { Icon }
import ../art/alien { Mood }
import ../art/snapshot { Snapshot }
import ../art/visa { Visa }
import ../rules/needs { Fit }
import ../rules/outcomes { Outcome }
import ../rules/postcards { quoted_scene }
import ../scripts/letters { host, letter }
import ./case_file { CaseFile }

pub table verdict(fit: Fit) -> Str {
  :exact     => "Delighted"
  :close     => "Making do"
  :unrelated => "Bewildered"
}

table mood(fit: Fit) -> Mood {
  :exact     => :happy
  :close     => :blank
  :unrelated => :glum
}

fn luggage(outcome: Outcome) -> Text? {
  sent_to = try outcome.ruling.home
  if outcome.has_right_home() { return "Its luggage went home to {sent_to.label}." }
  "Its luggage went to {sent_to.label}. It lives on {outcome.case.visitor.world.label}."
}

pub view Postcards(outcomes: [Outcome]) {
  <div class="postcards">
    for outcome in outcomes { <Postcard outcome={outcome}/> }
  </div>
}

view Postcard(outcome: Outcome) {
  live visitor = outcome.case.visitor
  live visa = outcome.ruling.visa
  live quoted = quoted_scene(outcome.case, outcome.ruling.asked)

  <article class="postcard fit-{outcome.fit().name}" aria-label="From {outcome.name}">
    <Snapshot visitor={@visitor} visa={@visa} mood={mood(outcome.fit())}/>
    <div class="back">
      <div class="postmark"><Visa need={@visa}/></div>
      // Even in writing, a visitor has only its quotations.
      <div class="quotation">
        <blockquote>"“{@quoted.line}”"</blockquote>
        <p class="credit">"From “{@quoted.title}” ({@quoted.aired})"</p>
      </div>
      <p class="sender">"Love, {outcome.name}"</p>
      <p class="letter">"P.S. {letter(@visitor, @visa)} " <cite>"— {host(@visa)}"</cite></p>
    </div>
    <p class="verdict">
      <strong>"{verdict(outcome.fit())}."</strong>
      " It wanted {@visitor.need.wish}."
      if luggage(outcome) is some(news) { " {news}" }
      if outcome.has_star() {
        <span class="star" role="img" aria-label="Gold star"><Icon name={icons.star}/></span>
      }
    </p>
    <CaseFile outcome={outcome}/>
  </article>
}
