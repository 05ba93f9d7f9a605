import json { Json }
import /site/src/rules/clue { Kind }

// The kinds of clue that the bench may propose. Drawing by hand isn't limited.
pub type Style { pub readonly kinds: List<Kind> = Kind.all }
  claim not @kinds.is_empty()

pub Style is Json

pub const any_style = Style {}

// The last kind can't be unticked.
pub fn Style.with_tick(self, kind: Kind, is_ticked: Bool) -> Style {
  claim every other: Kind {
    other == kind or result.kinds.has(other) == @kinds.has(other)
  }

  claim result.kinds.has(kind) == (is_ticked or every other in @kinds { other == kind })

  kinds = Kind.all.filter(it => if it == kind { is_ticked } else { @kinds.has(it) })
  if kinds.is_empty() { self } else { Style { kinds } }
}
