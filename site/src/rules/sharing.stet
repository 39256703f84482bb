// Ways for a proof to leave the page.
import codec
import json
import ./contents
import ./notation
import ./proofs { Proof }
import ./reports { Report }

const link_prefix = "proof="

// The part of a link that follows the #. It holds the whole proof, so no server is needed.
pub fn to_fragment(proof: Proof) -> Text {
  text = json.encode_deep(proof) catch _ { panic("a proof is never nested that deeply") }
  link_prefix + codec.base64_url(text)
}

pub fn is_link(fragment: Str) -> Bool { fragment.starts_with(link_prefix) }

pub fn from_fragment(fragment: Str) -> Proof? {
  bytes = try codec.from_base64_exact(try fragment.strip_prefix(link_prefix), codec.base64_url_safe)
  json.try_decode<Proof>(try bytes.utf8())
}

// The text says what's missing as plainly as the page does, so a draft can't pass for a proof.
pub fn to_text(proof: Proof, report: Report) -> Text {
  claim result.ends_with("The written reasoning was not.")

  var lines: List<Text> = ["Theorem. {proof.statement}".trim()]
  if not report.condition.is_always() {
    lines.push("Assume {notation.condition(report.condition)}.")
  }

  lines.push("")
  lines.push("Proof. [{report.status.label}]")
  add_body(edit lines, proof, report, "", "")
  lines.push("")
  lines.push("The conditions were checked by machine. The written reasoning was not.")
  lines.join("\n")
}

fn add_body(edit lines: List<Text>, proof: Proof, report: Report, number: Str, indent: Str) {
  reasoning = proof.root.find(report.id)?.reasoning else ""
  for line in reasoning.lines() {
    lines.push(if line.is_blank() { "" } else { "{indent}{line}" })
  }

  for at, child in report.cases {
    child_number = contents.child_number(number, at)
    condition = notation.condition(child.condition)
    lines.push("{indent}Case {child_number}: {condition}. [{child.status.label}]")
    add_body(edit lines, proof, child, child_number, "{indent}  ")
  }

  if report.missed.first() is some(point) {
    lines.push("{indent}MISSED: for example, {notation.point(point, proof.root.variables())}.")
  }
}
