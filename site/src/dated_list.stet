// A part of the public record, as a sentence and a date for each entry.

pub data Line { words: Text, date: Text }

// It draws nothing if there are no lines.
pub view DatedList(title: Str, lines: [Line], ...ul) {
  if lines.is_empty() { return }

  <section>
    <h2>{title}</h2>
    <ul class="list" ...>
      for i, line in lines key i {
        <li>
          <div>{line.words}</div>
          <time class="muted">{line.date}</time>
        </li>
      }
    </ul>
  </section>
}
