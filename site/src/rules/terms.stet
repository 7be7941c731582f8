// A license's terms are what its certificate says, and its occasions. How they came to be written,
// with which ids, spare lines, spaces or deleted clauses, is no part of them.
import ./license { License, Particulars }
import ./phrases
import ./prose
import ./rows { OccasionRow, Room, Row }

pub fn are_same(one: License, other: License) -> Bool {
  particulars(one) == particulars(other)
    and occasions(one) == occasions(other)
    and rows.of(one).map(entry) == rows.of(other).map(entry)
}

fn particulars(license: License) -> Particulars {
  given = license.particulars
  Particulars {
    ..given,
    venue: as_shown(given.venue),
    address: as_shown(given.address),
    holder: as_shown(given.holder),
    supervisor: as_shown(given.supervisor),
    number: as_shown(given.number),
  }
}

fn occasions(license: License) -> List<(Text, Text)> {
  license.occasions.items.map(it => (as_shown(it.name), phrases.dates(it.first, it.last))).sorted()
}

// A row as it reads. Its hours are put into words, which leaves out any line that has no days.
data Entry {
  label: Text,
  heading: Text,
  room: Room?,
  text: Text,
  usual: Text,
  on_occasions: Text,
  precedences: List<Text>,
}

fn entry(row: Row) -> Entry {
  // Every field is named, so that one which is added to a row can't be overlooked here.
  Row { clause, label, heading, room, pieces, usual, occasional } = row

  // Unlike `prose.text`, this isn't trimmed, since a line break at a wording's start is printed.
  text = pieces.map(it => it.text).join(if clause is :permission(_) { ", " } else { "" })
  sentences = occasional.map(it => {
    OccasionRow { occasion: _, name, dates, precedence: _, lines } = it
    prose.on_occasion(name, dates, lines)
  })

  precedences = occasional.sorted_by(it => it.occasion).filter_map(it => it.precedence)
  Entry {
    label,
    heading: as_shown(heading),
    room,
    text: as_shown(text),
    usual: phrases.when(usual),
    on_occasions: as_shown(sentences.join("")),
    precedences: precedences.map(it => as_shown(it)),
  }
}

// The certificate keeps line breaks, but shows a run of spaces as one, and none at a line's ends.
fn as_shown(text: Str) -> Text {
  text.trim_end().lines().map(line => line.words().list().join(" ")).join("\n")
}
