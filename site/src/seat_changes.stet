// The seats that administrators took away or gave. It draws nothing if there are none.
import locale
import ../../src/seats { Entry }

pub view SeatChanges(title: Str, entries: [Entry]) {
  if entries.is_empty() { return }

  <section>
    <h2>{title}</h2>
    <ul class="list seat-changes">
      for i, entry in entries key i {
        <li>
          <div>{describe(entry)}</div>
          <time class="muted">{locale.date_time(entry.at)}</time>
        </li>
      }
    </ul>
  </section>
}

fn describe(entry: Entry) -> Text {
  if entry.is_given {
    "{entry.by} gave {entry.member} a seat"
  } else {
    "{entry.by} took away {entry.member}'s seat"
  }
}
