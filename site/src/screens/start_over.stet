import widgets/dialog
import ../game
import ../rules/career { Career }

pub action ask(career: Career) {
  skip if running

  detail = "This week’s visas, postcards and pencil notes will be thrown away."
  if await dialog.confirm(
    "Start over?",
    detail: detail,
    accept: "Clear the desk",
    is_destructive: true,
  ) {
    game.resign(career)
  }
}
