import widgets/dialog
import widgets/tooltips
import ./game
import ./presses { DoublePressGuard }
import ./rules/calendar { visitors_per_day }
import ./rules/career { Career, Stage }
import ./rules/evidence
import ./rules/outcomes { delivered }
import ./rules/week { Week }
import ./screens/desk { Desk }
import ./screens/evening { Evening }
import ./screens/masthead { Masthead }
import ./screens/memo { Memo }
import ./screens/review { Review }
import ./screens/welcome { Welcome }

// No button on any screen clears the desk until the player has been asked, and has said yes.
claim before game.resign(_) { dialog.confirm returned true }

view Page() {
  <DoublePressGuard class="app light">
    if game.progress is some(career) and game.dealt is some(week) {
      <Masthead career={career} outcomes={delivered(week, career)}/>
      <Screen week={week} career={career}/>
    } else {
      <Welcome/>
    }
    <dialog.ConfirmDialog/>
    <tooltips.Tooltips delay={100ms}/>
  </DoublePressGuard>
}

view Screen(week: Week, career: Career) {
  // A stamp changes the stage, but not the screen.
  live place =
    (career.number, if career.stage == :stamped { Stage.interview } else { career.stage })

  // Each new screen is read from its top, whether by eye or by keyboard.
  task start_at_top {
    restart on @place

    Window.focus("masthead")
    Window.scroll_into_view("masthead")
  }

  match career.stage {
    :memo => <Memo day={career.day()} on.done={game.move_on()}/>
    :postcards => <Evening
      day={career.day()}
      outcomes={delivered(week, career).last_items(visitors_per_day)}
      on.done={game.move_on()}
    />
    :review => <Review career={career} outcomes={delivered(week, career)}/>
    :interview | :stamped => <Desk
      key="{career.edition}-{career.number}"
      seen={evidence.gather(week.cases[career.number], career.asked)}
      career={career}
    />
  }
}
