// The seats that administrators took away or gave. It draws nothing if there are none.
import locale
import ../../src/seats { Entry }
import ./dated_list { DatedList, Line }

pub view SeatChanges(title: Str, entries: [Entry]) {
  live lines =
    entries.map(entry => Line { words: describe(entry), date: locale.date_time(entry.at) })

  <DatedList title={title} class="seat-changes" lines={@lines}/>
}

fn describe(entry: Entry) -> Text {
  if entry.is_given {
    "{entry.by} gave {entry.member} a seat"
  } else {
    "{entry.by} took away {entry.member}'s seat"
  }
}
