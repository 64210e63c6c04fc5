// Values that match may be in another order for the sake of style, or because the fees for adults
// and children have changed places. Only a reviewer can tell which.
import ./check { is_conflict }
import ./fact { Fact, Kind, Quantity, Value, must_match }
import ./language { Both, Language }
import ./matching { Finding }

// `words` has the values of one kind as each half gives them, with a line break between each two.
pub data Reordering { kind: Kind, words: Both }

pub fn reorderings(findings: [Finding]) -> List<Reordering> {
  claim every kind: Kind {
    if kind is :date | :time | :time_zone | :amount | :percentage | :phone | :duration | :age {
      result.any(it => it.kind == kind) == is_reordered(findings, kind)
    }
  }

  claim every it in result {
    it.kind is :date | :time | :time_zone | :amount | :percentage | :phone | :duration | :age
  }

  Kind.all
    .filter(kind => must_match(kind) or kind is :time_zone | :phone | :duration | :age)
    .filter(kind => is_reordered(findings, kind))
    .map(kind => Reordering {
      kind,
      words: Both {
        english: matched(findings, kind, :english).map(fact => fact.words).join("\n"),
        french: matched(findings, kind, :french).map(fact => fact.words).join("\n"),
      },
    })
}

// A conflict has to be mended first, which may put the rest in order. A phone number that differs
// can stay, so it mustn't hide two others that have changed places.
fn is_reordered(findings: [Finding], kind: Kind) -> Bool {
  not findings.any(finding => finding.kind() == kind and is_conflict(finding))
    and matched(findings, kind, :english).map(fact => fact.value)
      != matched(findings, kind, :french).map(fact => fact.value)
}

// The facts of one kind that have their match, in the order of their text.
fn matched(findings: [Finding], kind: Kind, language: Language) -> List<Fact> {
  findings
    .filter(finding => finding.is_match())
    .filter_map(finding => finding.get(language))
    .filter(fact => ordered_as(fact.value) == kind)
    .sorted_by(fact => fact.start)
}

// 211 to 911 are read as plain numbers, since they may be. But they may also be dialled, even
// after a minus sign, which may be the dash of a list.
fn ordered_as(value: Value) -> Kind {
  is_service_number = value is :quantity(Quantity { size, unit: :bare, .. })
    and size.fraction == ""
    and size.whole is "211" | "311" | "411" | "511" | "611" | "711" | "811" | "911"
  if is_service_number { :phone } else { value.kind() }
}
