// Helpers that several test files use. The charts that they share are in sample_charts.tests.
import smallprint { Chart, Draft, Effect, Figure, Footnote }

pub fn figure(text: Str) -> Figure { Figure.read(text) else panic("{text} is a number") }

pub fn note(mark: Str, effect: Effect) -> Footnote { Footnote { mark, text: "see terms", effect } }

// Returns the whole reading or the refusal, as it's printed.
pub fn reading_at(draft: Draft, name: Text, value: Text, others: [(Text, Text)] = []) -> Text {
  reading = Chart(draft).read(others + [(name, value)]) catch why { return "{why}" }
  "{reading}"
}

// Returns just the figure, which is a reading's first line, or the refusal.
pub fn figure_at(draft: Draft, name: Text, value: Text, others: [(Text, Text)] = []) -> Text {
  reading_at(draft, name, value, others).cut('\n').0
}
