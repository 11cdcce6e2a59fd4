// The finished books, standing in the order in which they were finished.
import ./rules/reading { Reader }

pub view Shelf(tally: List<Reader>, readers_today: Int) {
  <div class="shelf" aria-hidden="true">
    for reader in tally key reader.ticket.name {
      book = reader.ticket.book
      <span
        class="spine"
        title={book.title}
        style.height="{40 + book.pages / 4}%"
        style.background-color="hsl({reader.ticket.hue} 45% 52%)"
      ></span>
    }
    for place in tally.size..readers_today { <span class="gap"></span> }
  </div>
}
