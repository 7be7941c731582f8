// An edit to a wording. Two references can be spelled alike and mean different things, such as two
// deleted conditions with one title, so those that the edit didn't touch are known by their places.
import ./license { License, Piece }
import ./wording { Kept, spell, start_of, with_positions, written }

// Reads what has been typed or pasted in the field.
pub fn enter(license: License, previous: [Piece], typed: Str, caret: Int) -> List<Piece> {
  require 0 <= caret <= typed.size
  claim written(license, result) == typed.bytes
  claim if typed.bytes != written(license, previous) {
    result == apply(license, previous, typed, caret)
  }

  if typed != wording.write(license, previous) { return apply(license, previous, typed, caret) }

  // What's before the caret was typed over with itself. If it matched nothing, it's read afresh.
  forgotten = with_positions(license, previous).map(((_, end, piece)) => {
    if end == caret and piece is :unmatched(text) { Piece.words(text) } else { piece }
  })

  apply(license, forgotten, typed, caret)
}

// Reads `typed`, which is what an edit has made of `previous`, and has left the caret at `caret`.
// A new reference that's spelled like one that was `picked` is that one.
pub fn apply(
  license: License,
  previous: [Piece],
  typed: Str,
  caret: Int,
  picked: [Piece] = [],
) -> List<Piece> {
  require 0 <= caret <= typed.size
  claim written(license, result) == typed.bytes

  // A reference that the edit didn't touch is never given another target.
  claim every i, was in previous {
    every j, now in result {
      if (was is :area(_) | :condition(_) | :unmatched(_))
          and (now is :area(_) | :condition(_) | :unmatched(_))
          and spell(license, was) == spell(license, now)
          and is_untouched(
            written(license, previous),
            typed,
            caret,
            start_of(license, previous, i),
            start_of(license, result, j),
            spell(license, was).size,
          ) {
        now == was
      }
    }
  }

  kept = untouched_references(license, previous, typed, caret)

  // What matched nothing before may match now, if it's typed again somewhere else.
  likely = previous.filter(
    piece => piece is not :unmatched(_) or not kept.any((_, it) => it.piece == piece)
  )
  wording.parse(license, typed, previous: picked + likely, kept: kept)
}

// Whether the `size` bytes that were at `from` are now at `to`, and the edit was clear of them.
spec fn is_untouched(before: [u8], typed: [u8], caret: Int, from: Int, to: Int, size: Int) -> Bool {
  rest = typed.size - to
  size > 0
    and ((from == to and is_ahead(before, typed, caret, from + size))
      or (before.size - from == rest and is_behind(before, typed, caret, rest)))
}

// Whether the first `size` bytes come before the edit.
spec fn is_ahead(before: [u8], typed: [u8], caret: Int, size: Int) -> Bool {
  0 <= size <= caret <= typed.size
    and size + typed.size - caret <= before.size
    and every i in 0..size { before[i] == typed[i] }
}

// Whether the last `size` bytes come after it.
spec fn is_behind(before: [u8], typed: [u8], caret: Int, size: Int) -> Bool {
  0 <= caret
    and 0 <= size <= min(before.size, typed.size - caret)
    and every i in 0..size { before.reversed()[i] == typed.reversed()[i] }
}

fn untouched_references(
  license: License,
  previous: [Piece],
  typed: Str,
  caret: Int,
) -> Map<Int, Kept> {
  require 0 <= caret <= typed.size
  claim every i, was in previous {
    every to in 0..=typed.size {
      if was.is_looked_up()
          and is_untouched(
            written(license, previous),
            typed,
            caret,
            start_of(license, previous, i),
            to,
            spell(license, was).size,
          ) {
        result.get(to)?.piece == was
      }
    }
  }

  before = wording.write(license, previous)
  (head, tail) = unchanged_ends(before, typed, caret)
  read_afresh = with_positions(license, wording.parse(license, before))
  cited = Set.of(read_afresh.filter(it => it.2.is_looked_up()).map(it => it.0))
  placed = with_positions(license, previous)
  var kept = Map<Int, Kept>()
  for (start, end, piece) in placed {
    if not piece.is_looked_up() { continue }
    reference = Kept { piece, is_bare: not cited.has(start) }
    if end <= head {
      kept[start] = reference
    } else if before.size - start <= tail {
      kept[start + typed.size - before.size] = reference
    }
  }

  kept
}

// Returns how many bytes an edit left alone at the start and at the end. The caret settles which
// half of "2 and 2" was deleted.
fn unchanged_ends(before: [u8], typed: [u8], caret: Int) -> (Int, Int) {
  require 0 <= caret <= typed.size
  claim 0 <= result.0 and 0 <= result.1 and result.0 + result.1 <= min(before.size, typed.size)
  claim every end in 0..=typed.size {
    if is_ahead(before, typed, caret, end) { end <= result.0 }
  }

  claim every rest in 0..=typed.size {
    if is_behind(before, typed, caret, rest) { rest <= result.1 }
  }

  shorter = min(before.size, typed.size)
  same_end = before.reversed().common_prefix(typed.reversed()).size
  head = min(before.common_prefix(typed).size, shorter - min(same_end, typed.size - caret))
  (head, min(same_end, shorter - head))
}
