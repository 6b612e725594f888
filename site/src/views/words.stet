// The page's sentences about marks, rules and slips.
import ../rules/journey { Fate }
import ../rules/mark { Mark }
import ../rules/pencil { Clash, Lap }
import ../rules/slip { Slip }
import ../rules/town { Office, Stop }
import ./layers { Layers }

pub fn describe_mark(mark: Mark) -> Text {
  if mark.is_blank() { return "missing" }
  "{mark.office?.title else "somewhere"} under {mark.seal?.name else "some seal"}"
}

pub fn describe_stop(number: Int, layers: Layers) -> Text {
  (office, seal, maybes) = (layers.office_source(), layers.seal_source(), layers.maybes())
  "Stop {number}: {describe_mark(layers.supposed)}"
    + name_halves(office is :pencil, seal is :pencil, "in pencil")
    + name_halves(office is :supposition, seal is :supposition, "supposed")
    + list_choices(maybes.offices.map(choice => choice.title))
    + list_choices(maybes.seals.map(choice => choice.name))
}

fn name_halves(has_office: Bool, has_seal: Bool, how: Str) -> Text {
  match (has_office, has_seal) {
    (true, true) => ", ministry and seal {how}"
    (true, false) => ", ministry {how}"
    (false, true) => ", seal {how}"
    (false, false) => ""
  }
}

fn list_choices(names: [Str]) -> Text {
  if names.is_empty() { "" } else { ", maybe {names.join(" or ")}" }
}

pub fn describe_clash(clash: Clash, lap: Lap, slip: Slip) -> Text {
  outcome = match clash {
    :wrong_turn(from, position) =>
      "sends it on from {from.text()} in a way that doesn't fit stop {position + 1}"
    :early_delivery(position) => "has it delivered to {slip.letter.to.title} at stop {position + 1}"
    :early_repeat(position, earlier) =>
      "has stop {position + 1} repeat stop {earlier + 1}, so it would circle from there"
  }

  match lap {
    :first => "Your book {outcome}."
    :second(from) => "Your book sends it round again from {from.text()}, and then {outcome}."
  }
}

pub fn describe_rule(stop: Stop, rule: Mark, is_printed: Bool) -> Text {
  if rule.is_blank() { return "{stop.text()}: blank" }
  "{stop.text()}: to {describe_mark(rule)}{if is_printed { ", printed" } else { "" }}"
}

// Points the way to a neighboring office on the map.
pub fn arrow(from: Office, to: Office) -> Str {
  if to.row < from.row { return "↑" }
  if to.row > from.row { return "↓" }
  if to.column < from.column { "←" } else { "→" }
}

pub fn describe_fate(fate: Fate, stops: [Stop]) -> Text {
  last = stops.last() else panic("a letter with a fate has been posted")
  match fate {
    :delivered => "Delivered to {last.text()}, after {(stops.size - 1).with_noun("hop", "hops")}."
    :circling(back_to) => "Back at {stops[back_to].text()}, so it will circle forever."
    :held => "Held at {last.text()}. Write that rule, and it will carry on."
  }
}
