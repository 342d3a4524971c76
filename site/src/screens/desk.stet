import ../art/alien { Mood }
import ../art/booth { Booth }
import ../desk/interview { Interview }
import ../desk/passport { Passport }
import ../desk/reminder { Reminder }
import ../desk/stamps { Stamps }
import ../rules/calendar { visitors_per_day }
import ../rules/career { Career }
import ../rules/evidence { Evidence }
import ../rules/names { visitor_name }
import ../shelf/shelf { Bookmark, Shelf }

// Any visa delights a visitor, who can't read it. The truth comes out in the postcard.
fn mood_at_desk(seen: Evidence, career: Career) -> Mood {
  if career.stage == :stamped { return :happy }
  if seen.answers.last() is some(none) { :blank } else { :talking }
}

pub view Desk(seen: Evidence, career: Career) {
  var bookmark = Bookmark { show: seen.costume }
  live issued = career.rulings.get(career.number)
  live waiting = visitors_per_day - 1 - career.number % visitors_per_day

  // On a phone the guide is below the interview, so it has to be brought into view.
  fn open_guide(page: Bookmark) {
    @bookmark = page
    Window.scroll_into_view("shelf")
  }

  <main class="desk">
    <div class="window">
      <Booth
        homes={seen.homes}
        costume={seen.costume}
        mood={mood_at_desk(seen, career)}
        waiting={@waiting}
      />
    </div>
    <div class="papers">
      <Passport
        name={visitor_name(career.edition, career.number)}
        homes={seen.homes}
        issued={@issued}
      />
    </div>
    <div id="talk" class="talk">
      <Interview
        seen={seen}
        career={career}
        on.look_up={open_guide(Bookmark { show: @bookmark.show, words: value })}
        on.browse={open_guide(Bookmark { show: value })}
      />
      <Reminder career={career} homes={seen.homes}/>
    </div>
    <div class="books">
      <Shelf episodes={seen.guide} homes={seen.homes} bookmark={edit @bookmark}/>
      <button class="link return" on.click={Window.scroll_into_view("talk")}>
        "Back to the interview"
      </button>
    </div>
    <div class="blotter">
      <Stamps homes={seen.homes} issued={@issued} is_last_today={@waiting == 0}/>
    </div>
  </main>
}
