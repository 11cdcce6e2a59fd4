// The announcements of finished books, which take turns when there are many.
import widgets/toasts
import ./rules/reading { Reader }

// A third would cover Pause on a short phone. news.css has this number too.
const most_at_once = 2
const duration = 3s

var showing = 0

pub action announce(reader: Reader) {
  queue if running

  await until @showing < most_at_once
  while not Window.is_visible() { await Window.wait_for(["visibilitychange"]) }
  show("{reader.ticket.name} finished {reader.ticket.book.title}.")
}

action show(text: Text) {
  overlap if running

  @showing += 1
  toasts.show(text, duration: duration)
  await sleep(duration)
  @showing -= 1
}

pub view News() { <toasts.ToastList class="news"/> }
