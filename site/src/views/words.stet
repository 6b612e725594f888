// The page's sentences about marks, rules and slips.
import ../rules/journey { Fate }
import ../rules/mark { Mark }
import ../rules/pencil { Clash, Lap }
import ../rules/slip { Slip }
import ../rules/town { Office, Stop }

pub fn describe_mark(mark: Mark) -> Text {
  if mark.is_blank() { return "missing" }
  "{mark.office?.title else "somewhere"} under {mark.seal?.name else "some seal"}"
}

// A half is in pencil if it's known, though the Post Office didn't record it.
pub fn describe_stop(number: Int, recorded: Mark, known: Mark) -> Text {
  pencil = pencil_note(
    recorded.office is none and known.office is not none,
    recorded.seal is none and known.seal is not none,
  )

  "Stop {number}: {describe_mark(known)}{pencil}"
}

table pencil_note(is_office_penciled: Bool, is_seal_penciled: Bool) -> Str {
  true  | true  => ", ministry and seal in pencil"
  true  | false => ", ministry in pencil"
  false | true  => ", seal in pencil"
  false | false => ""
}

pub fn describe_clash(clash: Clash, lap: Lap, slip: Slip) -> Text {
  outcome = match clash {
    :wrong_turn(from, position) =>
      "sends it on from {from.text()} in a way that doesn't fit stop {position + 1}"
    :early_delivery(position) => "has it delivered to {slip.letter.to.title} at stop {position + 1}"
    :early_repeat(position, earlier) =>
      "has stop {position + 1} repeat stop {earlier + 1}, so it would circle from there"
  }

  match lap {
    :first => "Your book {outcome}."
    :second(from) => "Your book sends it round again from {from.text()}, and then {outcome}."
  }
}

pub fn describe_rule(stop: Stop, rule: Mark, is_printed: Bool) -> Text {
  if rule.is_blank() { return "{stop.text()}: blank" }
  "{stop.text()}: to {describe_mark(rule)}{if is_printed { ", printed" } else { "" }}"
}

// Points the way to a neighboring office on the map.
pub fn arrow(from: Office, to: Office) -> Str {
  if to.row < from.row { return "↑" }
  if to.row > from.row { return "↓" }
  if to.column < from.column { "←" } else { "→" }
}

pub fn describe_fate(fate: Fate, stops: [Stop]) -> Text {
  last = stops.last() else panic("a letter with a fate has been posted")
  match fate {
    :delivered => "Delivered to {last.text()}, after {(stops.size - 1).with_noun("hop", "hops")}."
    :circling(back_to) => "Back at {stops[back_to].text()}, so it will circle forever."
    :held => "Held at {last.text()}. Write that rule, and it will carry on."
  }
}
