// The reference books beside the desk.
import widgets/tabs
import ../rules/guide { Episode }
import ../rules/homes { Homes }
import ../rules/shows { Show }
import ./chart { Chart }
import ./handbook { Handbook }
import ./listings { Listings }

pub table Book | label: Str {
  listings     | "Episode guide"
  chart        | "Signal chart"
  handbook     | "Handbook"
}

// The guide lists `show`, unless there are `words` to search for.
pub data Bookmark { book: Book = :listings, show: Show, words: Text = "" }

pub view Shelf(episodes: [Episode], homes: Homes, edit bookmark: Bookmark) {
  <section id="shelf" class="shelf" aria-label="Reference books" tabindex="-1">
    <tabs.Tabs
      id="books"
      aria-label="Books"
      items={Book.all}
      selected={@bookmark.book}
      on.select={@bookmark.book = value}
    >
      view label(book) { "{book.label}" }
    </tabs.Tabs>
    <tabs.Panel id="books" class="book">
      match @bookmark.book {
        :listings => <Listings
          episodes={episodes}
          homes={homes}
          words={edit @bookmark.words}
          show={edit @bookmark.show}
        />
        :chart => <Chart
          episodes={episodes}
          homes={homes}
          on.look_up={@bookmark = Bookmark { show: @bookmark.show, words: value }}
        />
        :handbook => <Handbook/>
      }
    </tabs.Panel>
  </section>
}
