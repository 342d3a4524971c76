import ../art/need_icon { NeedIcon }
import ../rules/needs { Need }

pub view Handbook() {
  <article class="handbook">
    <h2>"How visitors talk"</h2>
    <ol>
      <li>
        <strong>"The scene is the meaning. "</strong>
        "A visitor greets you with the line from a scene about what it needs. Its costume only tells you its favorite show."
      </li>
      <li>
        <strong>"Light is slow. "</strong>
        "It can’t quote an episode that hasn’t reached its world."
      </li>
      <li>
        <strong>"A cue card picks the show. "</strong>
        "The answer is the line from that show’s scene about its need. Each show has one such scene."
      </li>
      <li>
        <strong>"From Wednesday, twins stand in. "</strong>
        "If that scene hasn’t arrived, it borrows the show’s scene about the twin need. No answer is borrowed on Monday or Tuesday. On any day, if neither scene has arrived, you get static."
      </li>
      <li>
        <strong>"You never have to guess. "</strong>
        "At least one of your cue cards gets a different answer for everything that the greeting could mean. Settle a case with one question to earn a gold star."
      </li>
      <li>
        <strong>"On Saturday, passports are smudged. "</strong>
        "One of the two homes is true, so a meaning is a need and a home. A greeting has one for each of its scenes that has reached each home, and an answer leaves those that would have given it. Stamp a visa and a home together. A gold star takes both."
      </li>
    </ol>
    <h2>"The eight visas, in their twins"</h2>
    <ul class="visas">
      for need in Need.all {
        <li class="need-{need.name}">
          <NeedIcon need={need}/>
          <span><strong>"{need.label}"</strong> <small>"{need.wish}"</small></span>
        </li>
      }
    </ul>
  </article>
}
